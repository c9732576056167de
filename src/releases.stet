// The routes for a vocabulary's releases. A release is loaded in one request, and never changes.
import error
import json { Json }
import sql { Row }
import server/db { Page, Tx }
import server/http { CallKey, Created, Order, Request, SignedIn }
import server/row
import server/verbs { Verbs }
import ./access { Credential, Terminologist }
import ./api { Added, Name, Paging }
import ./hierarchy { Code, Entry, Flaw, Hierarchy }
import ./turns { Extent }
import ./vocabularies

pub fn add_routes(edit router: http.Router<Credential>) {
  loading = http.Options { max_body: max_body_bytes, memory: 2 << 30, cpu: 30s, time_limit: 10m }
  router.with(loading, group => {
    group.change_after("POST /vocabularies/:id/releases", check_release, add_release)
  })

  router.query("GET /vocabularies/:id/releases", list_releases)
  router.read("GET /releases/:id", show_release)
  router.query("GET /releases/:id/terms", list_terms)
}

// Of two releases of a vocabulary, the later has the higher id.
pub data Release is Json, Row {
  id: Int,
  vocabulary_id: Int,
  label: Text,
  term_count: Int,
  loaded_at: Moment,
}

pub fn Release.follows(self, earlier: Release) -> Bool {
  @vocabulary_id == earlier.vocabulary_id and @id > earlier.id
}

// Saving or reading this many terms at a time gives other requests their turns.
const batch_size = 10_000

// ## Loading

const max_terms = 1_000_000
const max_links = 2_000_000
const max_body_bytes = 128 << 20

type Entries = List<Entry> where 1 <= it.size <= max_terms, "must have 1 to 1,000,000 terms"
data NewRelease is Json { label: Name, terms: Entries }

// Positions count from 0, and a term's parents come before it.
data TermRow is Row { release_id: Int, position: Int, code: Text, name: Text, parents: List<Code> }

data Checked { vocabulary_id: Int, label: Name, entries: List<Entry> }

// The usual order of a request's steps, except that a load waits for room before its body is read.
pub data LoadsWaitFirst {}

pub LoadsWaitFirst is Order<Credential> {
  fn answer(
    self,
    edit arrived: http.Arrived<Credential>,
    steps: http.OrderSteps<Credential>,
  ) -> http.Response {
    if is_load(arrived) and arrived.caller() is some(caller) and caller.may_load() {
      // A body that doesn't state its size may be the largest.
      body_bytes = arrived.request().header("content-length")?.to_int() else max_body_bytes
      if body_bytes <= max_body_bytes { turns.wait_to_receive(body_bytes) }
    }

    http.UsualOrder {}.answer(edit arrived, steps)
  }
}

fn is_load(arrived: http.Arrived<Credential>) -> Bool {
  request = arrived.request()
  request.method == "POST"
    and request.has_body()
    and arrived.routes_at(request.path)
      .any(route => arrived.pattern(route) == "/vocabularies/:id/releases")
}

// This takes seconds for the largest release, so it runs off the core and before the transaction.
fn check_release(
  _: Terminologist,
  take _key: CallKey,
  request: Request,
  id: Int,
  body: http.Body,
  unread: http.Later<NewRelease>,
) -> Checked {
  turns.wait_to_load(id, body.bytes.size)
  new = unread.read()
  if new.terms.sum(entry => entry.parents.size) > max_links {
    fail error.new(422, "a release can't have more than {max_links} links", code: "too_many_links")
  }

  entries =
    request.compute(() => hierarchy.parents_first(new.terms) catch flaw { fail refusal(flaw) })
  Checked { vocabulary_id: id, label: new.label, entries }
}

fn add_release(caller: Terminologist, edit tx: Tx, new: Checked) -> Created<Added> {
  // The id is drawn under this lock, so a vocabulary's releases commit in the order of their ids.
  access.lock_vocabulary(edit tx, new.vocabulary_id)
  added = tx.execute_one<Added>("""
    insert into {access.writable_releases(caller)} (vocabulary_id, label, term_count)
    values ({new.vocabulary_id}, {new.label}, {new.entries.size})
    on conflict (vocabulary_id, label) do nothing returning id
    """)
    else fail error.conflict("a release of this vocabulary has that label", code: "label_taken")

  for start in 0..new.entries.size by batch_size {
    batch = new.entries[start..].first_items(batch_size)
    _ = tx.insert_all(
      access.writable_terms(caller),
      List.filled_by(batch.size, at => TermRow {
        release_id: added.id,
        position: start + at,
        code: batch[at].code,
        name: batch[at].name,
        parents: batch[at].parents,
      }),
    )
  }

  Created(added)
}

fn refusal(flaw: Flaw) -> error.Error {
  match flaw {
    :duplicate_code(code) =>
      api.about_terms(error.new(422, "two terms have this code", code: "duplicate_code"), [code])
    :unknown_parent(code) =>
      api.about_terms(error.new(422, "this parent isn't a term", code: "unknown_parent"), [code])
    :cycle(codes) =>
      api.about_terms(error.new(422, "these terms are beneath themselves", code: "cycle"), codes)
  }
}

// ## Reading
// A release never changes, so these need no transaction.

pub fn find(id: Int) -> Release {
  error.found(db.one<Release>("select * from {access.releases()} where id = {id}"))
}

// For a release that a request's body names, where a 404 would seem to be about its path.
pub fn named_in_body(id: Int) -> Release {
  find(id) catch error.Error { status: 404, .. } {
    fail error.new(422, "no release has that id", code: "unknown_release")
  }
}

fn Release.extent(self) -> Extent {
  row.required(db.one<Extent>("""
    select {@term_count}::bigint as term_count, link_count, name_bytes, longest_code
    from {access.release_extents()} where release_id = {@id}
    """))
}

pub fn Release.read_hierarchy(self) -> Hierarchy {
  turns.wait_to_calculate(@extent())
  @read_terms()
}

// Replies with the JSON that `write` makes of two releases, in a turn that has room for a report on
// both and on this many rules.
pub fn report_on(
  earlier: Release,
  later: Release,
  rule_count: Int,
  write: fn(Hierarchy, Hierarchy) -> Text fails error.Error,
) -> http.Response {
  turns.wait_to_report(earlier.extent(), later.extent(), rule_count)
  http.json(200, turns.giving_way_to_loads(() => write(earlier.read_terms(), later.read_terms())))
}

fn Release.read_terms(self) -> Hierarchy {
  var terms = Hierarchy.empty()
  for start in 0..@term_count by batch_size {
    end = min(start + batch_size, @term_count)
    entries = db.all<Entry>("""
      select * from {access.terms()}
      where release_id = {@id} and position >= {start} and position < {end} order by position
      """)
    for entry in entries {
      terms.add(entry) catch _ { panic("a stored release has distinct codes, parents first") }
    }
  }

  if terms.terms.size != @term_count { fail error.new(500, "a release lacks some of its terms") }
  terms
}

// ## Finding terms by their codes

// Postgres plans from statistics that may be older than a release. It then takes that release to
// have one term, and may read all of it to find each code. This turns sorting off until the
// transaction ends, so that `order by code` takes the index of codes, whatever the statistics say.
// To find one code, write `code between x and x`, since with `=` there's nothing to put in order.
pub fn use_code_index(edit tx: Tx) {
  _ = tx.one<Text>("select set_config('enable_sort', 'off', true)")
}

// ## Browsing

fn list_releases(_: SignedIn<Credential>, edit tx: Tx, id: Int, paging: Paging) -> Page<Release> {
  vocabularies.check_exists(edit tx, id)
  tx.page<Release>(access.releases().where("vocabulary_id = {id}"), "id", paging.page())
}

fn show_release(_: SignedIn<Credential>, id: Int) -> Release { find(id) }

data TermFilter is http.Query { code: Code? = none, parent: Code? = none, name: Name? = none }

fn list_terms(
  _: SignedIn<Credential>,
  edit tx: Tx,
  id: Int,
  filter: TermFilter,
  paging: Paging,
) -> Page<Entry> {
  _ = error.found(tx.find<Release>(access.releases(), id))
  var rows = access.terms().where("release_id = {id}")
  if filter.code is some(code) { rows = rows.where("code between {code} and {code}") }
  if filter.parent is some(parent) { rows = rows.where("{parent} = any(parents)") }
  if filter.name is some(part) {
    rows = rows.where("name ilike '%' || {db.escape_like(part)} || '%'")
  }

  // A search may have to read the whole release anyway, which is quicker without the index.
  is_search = filter.code is none and (filter.parent is not none or filter.name is not none)
  if not is_search { use_code_index(edit tx) }
  tx.page<Entry>(rows, "code", paging.page())
}
