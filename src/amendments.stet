// The routes by which an author proposes new rules for a later release, and a reviewer decides.
import error
import format
import json { Json }
import sql { Row }
import server/db { Page, Tx }
import server/http { CallKey, Created, Request, SignedIn }
import server/row
import server/verbs { Verbs }
import ./access { Amendments, Author, Credential, Reviewer }
import ./api { Added, Paging }
import ./definitions { Definition }
import ./effects { Effects }
import ./lists
import ./releases
import ./rules { Rule }
import ./upgrades
import ./versions { NewVersion, Saved }

pub fn add_routes(edit router: http.Router<Credential>) {
  router.query("GET /lists/:id/amendments", list_amendments)
  router.with(api.heavy, group => {
    group.change_after("POST /lists/:id/amendments", check_proposal, propose)
    group.change_after("POST /amendments/:id/approve", expand_amendment, approve)
    group.read("GET /amendments/:id", show_amendment)
  })

  router.change("POST /amendments/:id/reject", reject)
  router.change("POST /amendments/:id/withdraw", withdraw)
}

type Remark = Text where 1 <= it.char_count() <= 2000

type Status = open | approved | rejected | withdrawn
Status is Json
Status is Row

// All of an amendment but its rules, which may be very long. `version` is the one that it amends.
data Amendment is Json, Row {
  id: Int,
  list_id: Int,
  version: Int,
  release_id: Int,
  reason: Text,
  author_id: Int,
  status: Status,
  closed_by: Int?,
  note: Text?,
}

fn find(id: Int) -> Amendment {
  error.found(db.one<Amendment>("select * from {access.amendments()} where id = {id}"))
}

fn Amendment.read_rules(self) -> List<Rule> {
  stored = row.required(
    db.one<json.AsText<Definition>>("select definition from {access.amendments()} where id = {@id}")
  )
  stored.value.rules
}

fn Amendment.rule_count(self) -> Int {
  row.required(db.one<Int>("""
    select jsonb_array_length(definition -> 'rules') from {access.amendments()} where id = {@id}
    """))
}

// ## Proposing

data Proposal is Json { version: Int, release_id: Int, rules: List<Rule>, reason: Remark }

fn check_proposal(
  _: Author,
  take _key: CallKey,
  request: Request,
  id: Int,
  take proposal: Proposal,
) -> (Int, Proposal) {
  release = upgrades.next_release(id, proposal.version, proposal.release_id).read_hierarchy()

  // A rule that's in force isn't mistyped, so it may stay though its term is retired.
  list = lists.as_of(id, proposal.version)
  definitions.check_codes(
    release,
    request.compute(() => rules.only_in(proposal.rules, list.rules())),
  )
  (id, proposal)
}

fn propose(author: Author, edit tx: Tx, checked: (Int, Proposal)) -> Created<Added> {
  (list_id, new) = checked
  upgrades.check_is_next(edit tx, list_id, new.version + 1)

  // The id is drawn under the list's lock, so its amendments commit in the order of their ids.
  Created(row.required(tx.execute_one<Added>("""
    insert into {access.amendments_for_author(author)} (list_id, version, release_id, definition, reason, author_id)
    values ({list_id}, {new.version}, {new.release_id}, {json.AsText(Definition { rules: new.rules })}, {new.reason}, {author.id})
    returning id
    """)))
}

// ## Deciding

fn Amendment.check_open(self) {
  if @status != :open {
    fail error.conflict("the amendment is {@status}", code: "not_open")
  }
}

// Locks the amendment's list, and fails unless the amendment is still open once it has that lock.
pub fn lock_open(edit tx: Tx, id: Int) {
  _ = access.lock_list(edit tx, error.found(tx.find<Amendment>(access.amendments(), id)).list_id)
  error.found(tx.find<Amendment>(access.amendments(), id)).check_open()
}

data Closed is Json, Row { id: Int, status: Status }

pub fn close(
  edit tx: Tx,
  rows: sql.Writable<Amendments, sql.Everyone>,
  id: Int,
  status: Status,
  account_id: Int,
  note: Str? = none,
) -> Closed {
  row.required(tx.execute_one<Closed>("""
    update {rows} set status = {status}, closed_by = {account_id}, note = {note}
    where id = {id} returning id, status
    """))
}

fn expand_amendment(
  _: Reviewer,
  take _key: CallKey,
  request: Request,
  id: Int,
) -> (Int, NewVersion) {
  amendment = find(id)
  amendment.check_open()
  release = releases.find(amendment.release_id).read_hierarchy()
  next = NewVersion {
    list_id: amendment.list_id,
    version: amendment.version + 1,
    release_id: amendment.release_id,
    codes: versions.expanded_codes(request, release, amendment.read_rules()),
    amendment_id: id,
  }

  (id, next)
}

// The amendment may have been closed while it was being expanded. If it's still open, its list is
// still at the version that its report is against.
fn approve(reviewer: Reviewer, edit tx: Tx, expanded: (Int, NewVersion)) -> Created<Saved> {
  (id, next) = expanded
  lock_open(edit tx, id)
  _ = close(edit tx, access.amendments_for_reviewer(reviewer), id, :approved, reviewer.id)
  upgrades.accept(reviewer, edit tx, next)
}

data Rejection is Json { note: Remark }

fn reject(reviewer: Reviewer, edit tx: Tx, id: Int, rejection: Rejection) -> Closed {
  lock_open(edit tx, id)
  close(
    edit tx,
    access.amendments_for_reviewer(reviewer),
    id,
    :rejected,
    reviewer.id,
    rejection.note,
  )
}

fn withdraw(author: Author, edit tx: Tx, id: Int) -> Closed {
  lock_open(edit tx, id)
  close(edit tx, access.amendments_for_author(author), id, :withdrawn, author.id)
}

// ## Reading

fn list_amendments(
  _: SignedIn<Credential>,
  edit tx: Tx,
  id: Int,
  paging: Paging,
) -> Page<Amendment> {
  lists.check_exists(edit tx, id)
  tx.page<Amendment>(access.amendments().where("list_id = {id}"), "id", paging.page())
}

data Report is Json {
  amendment: format.Flat<Amendment>,
  rules: [Rule],
  from_release_id: Int,
  effects: format.Flat<Effects>,
  idle_rules: List<Rule>,
}

// Nothing that this is worked out from ever changes, so the report stays the same for good.
fn show_amendment(_: SignedIn<Credential>, request: Request, id: Int) -> http.Response {
  amendment = find(id)
  current = releases.find(versions.find(amendment.list_id, amendment.version).release_id)
  rule_count = lists.rule_count(amendment.list_id, amendment.version) + amendment.rule_count()
  releases.report_on(current, releases.find(amendment.release_id), rule_count, (earlier, later) => {
    (list, new_rules) = (lists.as_of(amendment.list_id, amendment.version), amendment.read_rules())

    // The report borrows from the releases, so it can only leave `compute` as JSON.
    request.compute(() => json.encode(Report {
      amendment: format.Flat(amendment),
      rules: new_rules,
      from_release_id: current.id,
      effects: format.Flat(effects.of(earlier, later, list.rules(), new_rules)),
      idle_rules: upgrades.idle_rules(later, new_rules),
    }))
  })
}
