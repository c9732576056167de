// A service that keeps lists of medical terms. Any number of copies can share the database.
// NOTES.md has the rules that must always hold.

import cores
import keys
import runtime
import settings
import system
import server/config
import server/db { Db, Tx }
import server/http
import ./access { Credential, Role }
import ./accounts
import ./amendments
import ./api
import ./database
import ./definitions
import ./drafts
import ./lists
import ./releases
import ./turns { Places, Turns }
import ./upgrades
import ./versions
import ./vocabularies

// No route saves a version without checking, in the same transaction, that list's draft or its
// latest version. An earlier check could be overtaken by an author or another reviewer.
claim before versions.save(_, _, new) inside db.change {
  lists.check_draft(id: new.list_id) returned _
    or upgrades.check_is_next(list_id: new.list_id, version: new.version) returned _
}

// Each write to a list or a release follows a lock, in the same transaction.
claim before versions.save(_, _, new) inside db.change {
  access.lock_list(id: new.list_id) returned _
}

claim before access.writable_lists(_) inside db.change {
  access.lock_list returned _ or access.lock_list_name returned _
}

claim before access.amendments_for_author(_) inside db.change { access.lock_list returned _ }

claim before access.amendments_for_reviewer(_) inside db.change { access.lock_list returned _ }

claim before access.writable_releases(_) inside db.change { access.lock_vocabulary returned _ }

// No route closes an amendment without finding it still open, in the same transaction.
claim before amendments.close(_, _, closed, _, _, _) inside db.change {
  amendments.lock_open(id: closed) returned _
}

claim never uses access.writable_versions except [versions.save]

fn add_routes(edit router: http.Router<Credential>) {
  // A stranger can do nothing but ask whether the server is up.
  claim before http.Router.adds(_, route, _) {
    route.entry is :credential | :staff or route.text == "GET /healthz"
  }

  accounts.add_routes(edit router)
  vocabularies.add_routes(edit router)
  releases.add_routes(edit router)
  definitions.add_routes(edit router)
  drafts.add_routes(edit router)
  versions.add_routes(edit router)
  upgrades.add_routes(edit router)
  amendments.add_routes(edit router)
  router.health("/healthz", () => true)
}

// HOSTS lists the names that the server answers to, and DATABASE_URL names the database.
fn main() {
  system.private_file_modes()  // so that this machine's other users can't read what it saves
  host = settings.host("HOST") else "127.0.0.1"
  port = settings.port("PORT") else 8080
  connections = settings.int("SQL_POOL", 1, 1024) else 16
  admin_token = Keys.get("ADMIN_TOKEN") else fail config.invalid("ADMIN_TOKEN", "it isn't set")
  if not keys.has_min_size(admin_token, 16) {
    fail config.invalid("ADMIN_TOKEN", "it's under 16 bytes, so it could be guessed")
  }

  http_config = http.Config { max_body: 65_536, staff_role: Int(Role.admin) }

  // Check the settings first, since a migration can't be undone.
  http_config.validate(host)

  // A handler locks what it checks, so that it's still true at the commit. A serializable
  // transaction would need no locks, but is redone when others commit, so a long one may never end.
  var opened = db.open_from_settings(db.all_read_committed())
  opened.set_max_connections(connections)

  // Between a transaction's statements, large requests may keep its core for several seconds. This
  // is also how long one whose connection is lost keeps its locks, so it shouldn't be much longer.
  opened.idle_transaction_timeout = 20s
  opened.migrate<database.Migrations>()

  // Up to four cores serve requests. They share what's created above, and the database's
  // connections. Each has its own copy of anything that's created inside this call
  // (`stet doc SERVICE.cores`).
  with Turns = Places(connections, memory: runtime.read(:memory_limit) else system.no_limit) {
    cores.each(config.core_count(port), _ => {
      with Db = opened {
        http.serve(
          host,
          port,
          http_config,
          request => access.sign_in(request, admin_token),
          api.errors,
          add_routes,
          order: releases.LoadsWaitFirst {},
        )
      }
    })
  }
}
