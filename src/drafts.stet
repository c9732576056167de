// The routes by which authors write lists. Any author may edit any draft.
import error
import json { Json }
import sql { Row }
import server/db { Page, Tx }
import server/http { CallKey, Created, Request, SignedIn }
import server/row
import server/verbs { Verbs }
import ./access { Author, Credential }
import ./api { Added, Name, Paging }
import ./definitions { Definition }
import ./lists
import ./releases
import ./rules { Member, Rule }

// A release is read before a change begins, so that the transaction stays short.
pub fn add_routes(edit router: http.Router<Credential>) {
  router.read("GET /lists", list_lists)
  router.with(api.heavy, group => {
    group.change_after("POST /lists", check_new, add_list)
    group.change_after("PUT /lists/:id", check_edit, edit_list)
    group.read("GET /lists/:id/draft", show_draft)
  })

  router.change("DELETE /lists/:id", delete_list)
}

fn check_rules(release_id: Int, definition: [Rule]) {
  definitions.check_codes(releases.named_in_body(release_id).read_hierarchy(), definition)
}

fn check_name_is_free(edit tx: Tx, name: Str, own_id: Int?) {
  access.lock_list_name(edit tx, name)
  holder = tx.one<Int>("select id from {access.lists()} where name = {name}")
  if holder is not none and holder != own_id {
    fail error.conflict("a list has that name", code: "name_taken")
  }
}

data NewList is Json { name: Name, release_id: Int, rules: List<Rule> }

fn check_new(_: Author, take _key: CallKey, take new: NewList) -> NewList {
  check_rules(new.release_id, new.rules)
  new
}

fn add_list(author: Author, edit tx: Tx, new: NewList) -> Created<Added> {
  check_name_is_free(edit tx, new.name, none)
  Created(row.required(tx.execute_one<Added>("""
    insert into {access.writable_lists(author)} (name, drafted_on, definition, author_id)
    values ({new.name}, {new.release_id}, {json.AsText(Definition { rules: new.rules })}, {author.id})
    returning id
    """)))
}

// `revision` is the one that this replaces, so that nobody overwrites an edit that they haven't
// seen.
data Edit is Json { revision: Int, name: Name, release_id: Int, rules: List<Rule> }
data Edited is Json, Row { revision: Int }

fn check_edit(_: Author, take _key: CallKey, id: Int, take change: Edit) -> (Int, Edit) {
  check_rules(change.release_id, change.rules)
  (id, change)
}

fn edit_list(author: Author, edit tx: Tx, checked: (Int, Edit)) -> Edited {
  (id, change) = checked
  lists.check_draft(edit tx, id, change.revision)
  check_name_is_free(edit tx, change.name, id)
  row.required(tx.execute_one<Edited>("""
    update {access.writable_lists(author)}
    set name = {change.name}, drafted_on = {change.release_id}, author_id = {author.id},
      definition = {json.AsText(Definition { rules: change.rules })}, revision = revision + 1
    where id = {id} returning revision
    """))
}

fn delete_list(author: Author, edit tx: Tx, id: Int) {
  _ = lists.check_unapproved(edit tx, id)
  tx.must_change("delete from {access.writable_lists(author)} where id = {id}")
}

// `version` is the latest that was approved, and is none for a draft.
data Summary is Json, Row { id: Int, name: Text, version: Int? }

fn list_lists(_: SignedIn<Credential>, paging: Paging) -> Page<Summary> {
  rows: sql.Rows<Summary> = """
    select id, name,
      (select max(version) from {access.versions()} where list_id = code_list.id) as version
    from {access.lists()}
    """
  db.page<Summary>(rows, "id", paging.page())
}

data Draft is Json {
  revision: Int,
  name: Text,
  author_id: Int,
  release_id: Int,
  rules: List<Rule>,
  terms: List<Member>,
}

fn show_draft(_: SignedIn<Credential>, request: Request, id: Int) -> Draft {
  list = lists.find(id)
  release = releases.find(list.drafted_on).read_hierarchy()
  Draft {
    revision: list.revision,
    name: list.name,
    author_id: list.author_id,
    release_id: list.drafted_on,
    rules: list.rules(),
    terms: request.compute(() => rules.members(release, list.rules())),
  }
}
