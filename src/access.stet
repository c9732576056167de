// Who is calling, which tables they may write, and what they lock first. Everyone who is signed in
// works for the same vendor, and may read everything but the accounts.

import error
import json { Json }
import keys
import sql { Row }
import server/auth
import server/db { Tx }
import server/http { MaybeStaff, SignedIn, Staff }
import server/tables
import server/verbs

// ## Callers

// An account has one role for life, so nobody reviews a list that they wrote. The library knows a
// role by its number, and takes the last for its Staff.
pub type Role = reader | terminologist | author | reviewer | admin
pub Role is Json
pub Role is Row

// The first migration adds this account, which is an admin.
pub const admin_id = 1

// That account's one token is a setting, and has no hash here. Every other is stored, as its hash.
pub type Credential { account_id: Int, role: Role, token_hash: [u8; 32]? }

// Nobody else may take a place among the loads, since one that's sent slowly holds up others.
pub fn Credential.may_load(self) -> Bool { @role == :terminologist }

data TokenOwner is Row { id: Int, role: Role }

pub fn sign_in(request: http.SignInRequest, admin_token: keys.Key) -> auth.SignIn<Credential> {
  proof = auth.verify_key("ADMIN_TOKEN", request.bearer(), admin_token) catch e {
    return auth.key_unavailable(e)
  }

  if proof is not none {
    return auth.by_proof_lookup_with_id(
      proof,
      _ => :found(
        Credential { account_id: admin_id, role: :admin, token_hash: none },
        Int(Role.admin),
      ),
      credential => "{credential.account_id}",
    )
  }

  auth.by_hash_with_id(request.bearer(), find_owner, credential => "{credential.account_id}")
}

fn find_owner(take hash: [u8; 32]) -> auth.LookupResult<Credential> {
  owner = Accounts.whole().find_by_token<TokenOwner>("token_hash", hash) else return :unknown
  :found(Credential { account_id: owner.id, role: owner.role, token_hash: hash }, Int(owner.role))
}

// This runs in a write's transaction, which may begin minutes after its caller signed in. It takes
// no lock, since a caller who kept writing could then keep their token from being replaced.
fn check_writer(edit tx: Tx, caller: SignedIn<Credential>, needed: Role) {
  if caller.role != Int(needed) { fail error.forbidden("that takes the role {needed}") }

  hash = caller.id.token_hash else return
  own_account = Accounts.readable(caller.owner())
  if tx.one<Int>("select id from {own_account} where token_hash = {hash}") is none {
    fail error.new(401, "that token has been replaced")
  }
}

fn refused_roles(needed: Role) -> List<Str> {
  Role.all.filter(role => role != needed).map(role => role.name)
}

pub check Terminologist {}

pub Terminologist is verbs.Caller<Credential> {
  checks = refused_roles(:terminologist)

  fn admit(take by: SignedIn<Credential>, _given: (), edit tx: Tx) -> Terminologist {
    check_writer(edit tx, by, :terminologist)
    Terminologist {}
  }
}

pub check Author { pub readonly id: Int }

pub Author is verbs.Caller<Credential> {
  checks = refused_roles(:author)

  fn admit(take by: SignedIn<Credential>, _given: (), edit tx: Tx) -> Author {
    check_writer(edit tx, by, :author)
    Author { id: by.id.account_id }
  }
}

pub check Reviewer { pub readonly id: Int }

pub Reviewer is verbs.Caller<Credential> {
  checks = refused_roles(:reviewer)

  fn admit(take by: SignedIn<Credential>, _given: (), edit tx: Tx) -> Reviewer {
    check_writer(edit tx, by, :reviewer)
    Reviewer { id: by.id.account_id }
  }
}

pub check Admin { staff: Staff<Credential> }

pub Admin is verbs.Caller<Credential> {
  checks = refused_roles(:admin)

  fn admit(take by: Staff<Credential>, _given: (), edit tx: Tx) -> Admin {
    check_writer(edit tx, http.caller_of_staff(by), :admin)
    Admin { staff: by }
  }
}

// ## Tables
// A statement takes each table from one of these functions, so a write needs the right caller.

pub type Accounts {}

Accounts is tables.OfMember {
  name = "account"
  member_column = "id"
}

pub fn writable_accounts(admin: Admin) -> sql.Writable<Accounts, sql.Everyone> {
  Accounts.whole().for_staff(admin.staff)
}

pub type Vocabularies {}
Vocabularies is tables.Shared { name = "vocabulary" }

pub fn vocabularies() -> sql.Rows<Vocabularies> { Vocabularies.rows().read_only() }

pub fn writable_vocabularies(_: Terminologist) -> sql.Writable<Vocabularies, sql.Everyone> {
  Vocabularies.rows()
}

pub type Releases {}
Releases is tables.Shared { name = "release" }

pub fn releases() -> sql.Rows<Releases> { Releases.rows().read_only() }

pub fn writable_releases(_: Terminologist) -> sql.Writable<Releases, sql.Everyone> {
  Releases.rows()
}

pub type ReleaseExtents {}
ReleaseExtents is tables.Shared { name = "release_extent" }

pub fn release_extents() -> sql.Rows<ReleaseExtents> { ReleaseExtents.rows().read_only() }

pub type Terms {}
Terms is tables.Shared { name = "term" }

pub fn terms() -> sql.Rows<Terms> { Terms.rows().read_only() }

pub fn writable_terms(_: Terminologist) -> sql.Writable<Terms, sql.Everyone> { Terms.rows() }

pub type Lists {}
Lists is tables.Shared { name = "code_list" }

pub fn lists() -> sql.Rows<Lists> { Lists.rows().read_only() }

pub fn writable_lists(_: Author) -> sql.Writable<Lists, sql.Everyone> { Lists.rows() }

pub type Versions {}
Versions is tables.Shared { name = "list_version" }

pub fn versions() -> sql.Rows<Versions> { Versions.rows().read_only() }

pub fn writable_versions(_: Reviewer) -> sql.Writable<Versions, sql.Everyone> { Versions.rows() }

pub type Amendments {}
Amendments is tables.Shared { name = "amendment" }

pub fn amendments() -> sql.Rows<Amendments> { Amendments.rows().read_only() }

pub fn amendments_for_author(_: Author) -> sql.Writable<Amendments, sql.Everyone> {
  Amendments.rows()
}

pub fn amendments_for_reviewer(_: Reviewer) -> sql.Writable<Amendments, sql.Everyone> {
  Amendments.rows()
}

// ## Locks
// Each of these waits for whoever has the same lock, on any copy of the server, and keeps it until
// the commit. Take it before reading what it guards, and take a list's before a name's.

// Guards a vocabulary's releases. Fails if there's no such vocabulary.
pub fn lock_vocabulary(edit tx: Tx, id: Int) {
  _ = error.found(tx.one<Int>("select id from {Vocabularies.rows()} where id = {id} for update"))
}

// Guards a list's draft, versions and amendments. Returns its revision, and fails if there's no
// such list.
pub fn lock_list(edit tx: Tx, id: Int) -> Int {
  error.found(tx.one<Int>("select revision from {Lists.rows()} where id = {id} for update"))
}

// A name that's free has no row to lock. Advisory locks span schemas, so this one names its own.
pub fn lock_list_name(edit tx: Tx, name: Str) {
  tx.execute("select pg_advisory_xact_lock(hashtextextended(current_schema() || {name}, 0))")
}
