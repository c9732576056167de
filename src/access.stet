// Who is calling, which tables they may write, and what they lock first. Everyone who is signed in
// works for the same vendor, and may read everything but the accounts.

import error
import json { Json }
import keys
import sql { Row }
import server/auth
import server/db { Tx }
import server/http { MaybeStaff, SignedIn, Staff }
import server/tables
import server/verbs { NoDatabase }

// ## Callers

// An account has one role for life, so nobody reviews a list that they wrote. The library knows a
// role by its number, and takes the last for its Staff.
pub type Role = reader | terminologist | author | reviewer | admin
pub Role is Json
pub Role is Row

// The first migration adds this account, which is an admin.
const admin_id: Str = "1"

data TokenOwner is Row { id: Int, role: Role }

// The admin's token is a setting. Every other is stored, as its hash.
pub fn sign_in(request: http.SignInRequest, admin_token: keys.Key) -> auth.SignIn<Text> {
  proof = auth.verify_key("ADMIN_TOKEN", request.bearer(), admin_token) catch e {
    return auth.key_unavailable(e)
  }

  if proof is not none {
    return auth.by_proof_lookup(proof, _ => :found(copy admin_id, Int(Role.admin)))
  }

  auth.by_hash(request.bearer(), hash => {
    owner = Accounts.whole().find_by_token<TokenOwner>("token_hash", hash) else return :unknown
    :found("{owner.id}", Int(owner.role))
  })
}

fn check_role(caller: SignedIn<Text>, needed: Role) {
  if caller.role != Int(needed) { fail error.forbidden("that takes the role {needed}") }
}

fn refused_roles(needed: Role) -> List<Str> {
  Role.all.filter(role => role != needed).map(role => role.name)
}

pub check Terminologist {}

pub Terminologist is verbs.Caller<Text> {
  checks = refused_roles(:terminologist)

  fn admit(take by: SignedIn<Text>, _given: (), edit _tx: NoDatabase) -> Terminologist {
    check_role(by, :terminologist)
    Terminologist {}
  }
}

fn account_id(caller: SignedIn<Text>) -> Int {
  caller.id.to_int() else panic("sign_in gives an account's id")
}

pub check Author { pub readonly id: Int }

pub Author is verbs.Caller<Text> {
  checks = refused_roles(:author)

  fn admit(take by: SignedIn<Text>, _given: (), edit _tx: NoDatabase) -> Author {
    check_role(by, :author)
    Author { id: account_id(by) }
  }
}

pub check Reviewer { pub readonly id: Int }

pub Reviewer is verbs.Caller<Text> {
  checks = refused_roles(:reviewer)

  fn admit(take by: SignedIn<Text>, _given: (), edit _tx: NoDatabase) -> Reviewer {
    check_role(by, :reviewer)
    Reviewer { id: account_id(by) }
  }
}

// ## Tables
// A statement takes each table from one of these functions, so a write needs the right caller.

pub type Accounts {}

Accounts is tables.OfMember {
  name = "account"
  member_column = "id"
}

pub fn accounts_for_staff(staff: Staff<Text>) -> sql.Writable<Accounts, sql.Everyone> {
  Accounts.whole().for_staff(staff)
}

pub type Vocabularies {}
Vocabularies is tables.Shared { name = "vocabulary" }

pub fn vocabularies() -> sql.Rows<Vocabularies> { Vocabularies.rows().read_only() }

pub fn writable_vocabularies(_: Terminologist) -> sql.Writable<Vocabularies, sql.Everyone> {
  Vocabularies.rows()
}

pub type Releases {}
Releases is tables.Shared { name = "release" }

pub fn releases() -> sql.Rows<Releases> { Releases.rows().read_only() }

pub fn writable_releases(_: Terminologist) -> sql.Writable<Releases, sql.Everyone> {
  Releases.rows()
}

pub type Terms {}
Terms is tables.Shared { name = "term" }

pub fn terms() -> sql.Rows<Terms> { Terms.rows().read_only() }

pub fn writable_terms(_: Terminologist) -> sql.Writable<Terms, sql.Everyone> { Terms.rows() }

pub type Lists {}
Lists is tables.Shared { name = "code_list" }

pub fn lists() -> sql.Rows<Lists> { Lists.rows().read_only() }

pub fn writable_lists(_: Author) -> sql.Writable<Lists, sql.Everyone> { Lists.rows() }

pub type Versions {}
Versions is tables.Shared { name = "list_version" }

pub fn versions() -> sql.Rows<Versions> { Versions.rows().read_only() }

pub fn writable_versions(_: Reviewer) -> sql.Writable<Versions, sql.Everyone> { Versions.rows() }

// ## Locks
// Each of these waits for whoever has the same lock, on any copy of the server, and keeps it until
// the commit. Take it before reading what it guards, and take a list's before a name's.

// Guards a vocabulary's releases. Fails if there's no such vocabulary.
pub fn lock_vocabulary(edit tx: Tx, id: Int) {
  _ = error.found(tx.one<Int>("select id from {Vocabularies.rows()} where id = {id} for update"))
}

// Guards a list's draft and its versions. Returns its revision, and fails if there's no such list.
pub fn lock_list(edit tx: Tx, id: Int) -> Int {
  error.found(tx.one<Int>("select revision from {Lists.rows()} where id = {id} for update"))
}

// A name that's free has no row to lock. Advisory locks span schemas, so this one names its own.
pub fn lock_list_name(edit tx: Tx, name: Str) {
  tx.execute("select pg_advisory_xact_lock(hashtextextended(current_schema() || {name}, 0))")
}
