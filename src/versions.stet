// The routes for approved lists. Each approval saves a version, with the codes that it has for
// good.
import error
import format
import json { Json }
import sql { Row }
import server/db { Page, Tx }
import server/http { CallKey, Created, Request, SignedIn }
import server/verbs { Verbs }
import ./access { Credential, Reviewer }
import ./api { Paging }
import ./hierarchy { Hierarchy }
import ./lists
import ./releases
import ./rules { Member, Rule }

pub fn add_routes(edit router: http.Router<Credential>) {
  router.query("GET /lists/:id/versions", list_versions)
  router.with(api.heavy, group => {
    group.change_after("POST /lists/:id/approve", expand_draft, approve)
    group.read("GET /lists/:id/approved", show_approved)
    group.read("GET /lists/:id/versions/:version", show_version)
  })
}

// A list's versions count from 1, and the highest is the one in force.
pub data Version is Json, Row {
  list_id: Int,
  version: Int,
  release_id: Int,
  term_count: Int,
  reviewer_id: Int,
  approved_at: Moment,
  amendment_id: Int?,  // The amendment whose approval made it.
}

// ## Approving

pub data NewVersion {
  list_id: Int,
  version: Int,
  release_id: Int,
  codes: List<Text>,
  amendment_id: Int? = none,
}

pub data Saved is Json { version: Int, amendment_id: Int? }

// The codes that a version saves. Its `term_count` is how many there are.
pub fn expanded_codes(request: Request, release: Hierarchy, definition: [Rule]) -> List<Text> {
  claim if succeeds { rules.are_listed_codes(release, definition, result) }

  request.compute(() => rules.members(release, definition).map(member => member.code))
}

pub fn save(reviewer: Reviewer, edit tx: Tx, new: NewVersion) -> Created<Saved> {
  tx.execute("""
    insert into {access.writable_versions(reviewer)} (list_id, version, release_id, codes, reviewer_id, amendment_id)
    values ({new.list_id}, {new.version}, {new.release_id}, {new.codes}::text[], {reviewer.id}, {new.amendment_id})
    """)
  Created(Saved { version: new.version, amendment_id: new.amendment_id })
}

// The revision of the draft that the reviewer saw.
data Approval is Json { revision: Int }
data ExpandedDraft { revision: Int, first: NewVersion }

fn expand_draft(
  _: Reviewer,
  take _key: CallKey,
  request: Request,
  id: Int,
  seen: Approval,
) -> ExpandedDraft {
  list = lists.find(id)
  if list.revision != seen.revision { fail lists.stale_revision(list.revision) }
  codes = expanded_codes(request, releases.find(list.drafted_on).read_hierarchy(), list.rules())
  ExpandedDraft {
    revision: list.revision,
    first: NewVersion { list_id: id, version: 1, release_id: list.drafted_on, codes },
  }
}

fn approve(reviewer: Reviewer, edit tx: Tx, draft: ExpandedDraft) -> Created<Saved> {
  // An author may have edited the draft while it was being expanded.
  lists.check_draft(edit tx, draft.first.list_id, draft.revision)
  save(reviewer, edit tx, draft.first)
}

// ## Reading

// Returns the version that's in force. Its rules are in `lists.as_of`, and may not be the draft's.
pub fn in_force(list_id: Int) -> Version {
  latest = db.one<Version>("""
    select * from {access.versions()} where list_id = {list_id} order by version desc limit 1
    """)
  if latest is some(version) { return version }

  _ = lists.find(list_id)
  fail error.conflict("the list hasn't been approved", code: "not_approved")
}

pub fn find(list_id: Int, version: Int) -> Version {
  error.found(db.one<Version>("""
    select * from {access.versions()} where list_id = {list_id} and version = {version}
    """))
}

fn list_versions(_: SignedIn<Credential>, edit tx: Tx, id: Int, paging: Paging) -> Page<Version> {
  lists.check_exists(edit tx, id)
  tx.page<Version>(access.versions().where("list_id = {id}"), "version", paging.page())
}

data ApprovedList is Json {
  name: Text,
  approval: format.Flat<Version>,
  rules: List<Rule>,
  terms: List<Member>,
}

fn show_approved(_: SignedIn<Credential>, id: Int) -> ApprovedList { with_terms(in_force(id)) }

fn show_version(_: SignedIn<Credential>, id: Int, version: Int) -> ApprovedList {
  with_terms(find(id, version))
}

// This reads the saved codes and doesn't expand the rules, so not even a change to this program's
// way of expanding can alter an approved list.
fn with_terms(version: Version) -> ApprovedList {
  list = lists.as_of(version.list_id, version.version)
  var terms = db.snapshot(tx => {
    releases.use_code_index(edit tx)

    // The limit keeps this a lookup for each code, and not a join that Postgres could rearrange.
    tx.all<Member>("""
      select found.code, found.name from {access.versions()}, unnest(codes) listed (code), lateral (
        select code, name from {access.terms()}
        where release_id = {version.release_id} and code between listed.code and listed.code
        order by code limit 1) found
      where list_id = {version.list_id} and version = {version.version}
      """)
  })

  if terms.size != version.term_count {
    fail error.new(500, "a version has a code that its release lacks")
  }

  terms.sort_by(member => member.code[..])
  ApprovedList { name: list.name, approval: format.Flat(version), rules: list.rules(), terms }
}
