// The routes that show what a later release would do to an approved list, and that accept it.
//
// Releases, versions and each version's rules never change. So a version and a release always
// have the same differences, and a reviewer who names both accepts just what they were shown.
import error
import json { Json }
import sql { Row }
import server/db { Page, Tx }
import server/http { CallKey, Created, Request, SignedIn }
import server/verbs { Verbs }
import ./access { Credential, Reviewer }
import ./api { Paging }
import ./differences { LinkChange, Move }
import ./hierarchy { Hierarchy }
import ./lists
import ./releases { Release }
import ./rules { Rule }
import ./versions { NewVersion, Saved, Version }

pub fn add_routes(edit router: http.Router<Credential>) {
  router.with(api.heavy, group => {
    group.read("GET /releases/:id/impact", show_impact)
    group.read("GET /lists/:id/differences/:release_id", show_differences)
    group.change_after("POST /lists/:id/accept", expand_on_release, accept)
  })
}

// Returns the release that a version is on, if the list could move from that one to `later`.
fn release_before(version: Version, later: Release) -> Release {
  earlier = releases.find(version.release_id)
  if not later.follows(earlier) {
    fail error.conflict("that isn't a later release of the list's vocabulary", code: "not_later")
  }

  earlier
}

// ## One list's differences

data Report is Json {
  version: Int,
  from_release_id: Int,
  release_id: Int,
  entering: List<Move>,
  leaving: List<Move>,
  links: List<LinkChange>,
  idle_rules: List<Rule>,
}

// The rules whose terms have been retired. They do nothing, even if no term moves just yet.
pub fn idle_rules(release: Hierarchy, definition: [Rule]) -> List<Rule> {
  definition.filter(rule => release.find(rule.code) is none)
}

fn show_differences(
  _: SignedIn<Credential>,
  request: Request,
  id: Int,
  release_id: Int,
) -> http.Response {
  (version, release) = (versions.in_force(id), releases.find(release_id))
  current = release_before(version, release)
  releases.report_on(current, release, lists.rule_count(id, version.version), (earlier, later) => {
    list = lists.as_of(id, version.version)

    // The report borrows from the releases, so it can only leave `compute` as JSON.
    request.compute(() => {
      found = differences.compare(earlier, later, list.rules())
      json.encode(Report {
        version: version.version,
        from_release_id: version.release_id,
        release_id,
        entering: take found.entering,
        leaving: take found.leaving,
        links: take found.links,
        idle_rules: idle_rules(later, list.rules()),
      })
    })
  })
}

// ## Every list that a release would affect

data Waiting is Row { list_id: Int, version: Int, amendment_id: Int? }

data Impact is Json {
  list_id: Int,
  name: Text,
  version: Int,
  entering_count: Int,
  leaving_count: Int,
  idle_rule_count: Int,
  amendment_id: Int?,  // The list's open amendment, whichever release that's for.
}

// Has each approved list that's on an earlier release of the vocabulary, even if no term moves.
fn show_impact(_: SignedIn<Credential>, request: Request, id: Int, paging: Paging) -> Page<Impact> {
  release = releases.find(id)
  rows: sql.Rows<Waiting> = """
    select list_id, max(version) as version,
      (select id from {access.amendments()} where list_id = list_version.list_id and status = 'open') as amendment_id
    from {access.versions()}
    where release_id in (select id from {access.releases()} where vocabulary_id = {release.vocabulary_id})
    group by list_id having max(release_id) < {id}
    """
  waiting = db.page<Waiting>(rows, "list_id", paging.page())
  later = release.read_hierarchy()
  Page { items: waiting.items.map(each => impact(request, later, each)), next: waiting.next }
}

// Counting from the saved codes spares reading each list's own release.
fn impact(request: Request, later: Hierarchy, waiting: Waiting) -> Impact {
  list = lists.as_of(waiting.list_id, waiting.version)
  approved = db.all<Text>("""
    select unnest(codes) from {access.versions()}
    where list_id = {waiting.list_id} and version = {waiting.version}
    """)

  request.compute(() => {
    counts = differences.count(approved, later, list.rules())
    Impact {
      list_id: waiting.list_id,
      name: list.name,
      version: waiting.version,
      entering_count: counts.entering,
      leaving_count: counts.leaving,
      idle_rule_count: idle_rules(later, list.rules()).size,
      amendment_id: waiting.amendment_id,
    }
  })
}

// ## Accepting

// These are the `version` and `release_id` of the report that the reviewer saw.
data Acceptance is Json { version: Int, release_id: Int }

fn stale_version(current: Int) -> error.Error {
  error.conflict("the list is at version {current}", code: "stale_version")
}

fn open_amendment(list_id: Int) -> sql.Statement<Int> {
  "select id from {access.amendments()} where list_id = {list_id} and status = 'open'"
}

fn amendment_open(id: Int) -> error.Error {
  error.conflict("the list's amendment {id} is open", code: "amendment_open")
}

// Returns the release that an acceptance or a proposal names, if the list may go on to it from this
// version.
pub fn next_release(list_id: Int, version: Int, release_id: Int) -> Release {
  current = versions.in_force(list_id)
  if current.version != version { fail stale_version(current.version) }
  release = releases.named_in_body(release_id)
  _ = release_before(current, release)
  if db.one<Int>(open_amendment(list_id)) is some(id) { fail amendment_open(id) }
  release
}

fn expand_on_release(
  _: Reviewer,
  take _key: CallKey,
  request: Request,
  id: Int,
  seen: Acceptance,
) -> NewVersion {
  release = next_release(id, seen.version, seen.release_id)
  codes = versions.expanded_codes(
    request,
    release.read_hierarchy(),
    lists.as_of(id, seen.version).rules(),
  )
  NewVersion { list_id: id, version: seen.version + 1, release_id: release.id, codes }
}

// While the release was being read, another may have been accepted, or an amendment proposed.
pub fn check_is_next(edit tx: Tx, list_id: Int, version: Int) {
  _ = access.lock_list(edit tx, list_id)
  overtaken_by = tx.one<Int>("""
    select version from {access.versions()}
    where list_id = {list_id} and version >= {version} order by version desc limit 1
    """)
  if overtaken_by is some(current) { fail stale_version(current) }
  if tx.one<Int>(open_amendment(list_id)) is some(id) { fail amendment_open(id) }
}

pub fn accept(reviewer: Reviewer, edit tx: Tx, new: NewVersion) -> Created<Saved> {
  check_is_next(edit tx, new.list_id, new.version)
  versions.save(reviewer, edit tx, new)
}
