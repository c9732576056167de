// A stored list: its name, and the rules of its draft and of each version.
import error
import json
import sql { Row }
import server/db
import ./access
import ./definitions { Definition }
import ./rules { Rule }

pub data CodeList is Row {
  id: Int,
  name: Text,
  drafted_on: Int,  // The release that its rules were written for.
  definition: json.AsText<Definition>,
  revision: Int,   // This counts the edits, so that a request can say which one it's about.
  author_id: Int,  // Who wrote this revision.
}

pub fn CodeList.rules(self) -> [Rule] { @definition.value.rules }

pub fn find(id: Int) -> CodeList {
  error.found(db.one<CodeList>("select * from {access.lists()} where id = {id}"))
}

pub data ListAsOf is Row { name: Text, definition: json.AsText<Definition> }

pub fn ListAsOf.rules(self) -> [Rule] { @definition.value.rules }

// Returns the list with the rules of a version that's been saved. They're those of the last
// amendment that made a version up to that one, or else the draft's, so they never change.
pub fn as_of(id: Int, version: Int) -> ListAsOf {
  error.found(db.one<ListAsOf>("select * from {row_as_of(id, version)}"))
}

// How many rules `as_of` would return, without the memory that it takes to read them.
pub fn rule_count(id: Int, version: Int) -> Int {
  error.found(
    db.one<Int>("select jsonb_array_length(definition -> 'rules') from {row_as_of(id, version)}")
  )
}

fn row_as_of(id: Int, version: Int) -> sql.Rows<ListAsOf> {
  """
    select name, coalesce(
      (select definition from {access.amendments()} where id = (
        select amendment_id from {access.versions()}
        where list_id = {id} and version <= {version} and amendment_id is not null
        order by version desc limit 1)),
      definition) as definition
    from {access.lists()} where id = {id}
    """
}

pub fn check_exists(edit tx: db.Tx, id: Int) {
  _ = error.found(tx.one<Int>("select id from {access.lists()} where id = {id}"))
}

// Fails unless the list exists, and has never been approved. Returns its revision.
pub fn check_unapproved(edit tx: db.Tx, id: Int) -> Int {
  revision = access.lock_list(edit tx, id)
  if tx.one<Int>("select version from {access.versions()} where list_id = {id} limit 1")
      is not none {
    fail error.conflict("the list has been approved", code: "already_approved")
  }

  revision
}

// Fails unless the list is still a draft, at the revision that the caller saw.
pub fn check_draft(edit tx: db.Tx, id: Int, revision: Int) {
  current = check_unapproved(edit tx, id)
  if current != revision { fail stale_revision(current) }
}

pub fn stale_revision(current: Int) -> error.Error {
  error.conflict("the draft is at revision {current}", code: "stale_revision")
}
