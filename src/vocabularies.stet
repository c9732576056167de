// The routes for vocabularies. A vocabulary is a name for a series of releases.
import error
import json { Json }
import sql { Row }
import server/db { Page, Tx }
import server/http { Created, SignedIn }
import server/verbs { Verbs }
import ./access { Credential, Terminologist }
import ./api { Added, Name, Paging }

pub fn add_routes(edit router: http.Router<Credential>) {
  router.change("POST /vocabularies", add_vocabulary)
  router.read("GET /vocabularies", list_vocabularies)
}

data NewVocabulary is Json { name: Name }

fn add_vocabulary(caller: Terminologist, edit tx: Tx, new: NewVocabulary) -> Created<Added> {
  added = tx.execute_one<Added>("""
    insert into {access.writable_vocabularies(caller)} (name) values ({new.name})
    on conflict (name) do nothing returning id
    """)
  Created(added else fail error.conflict("a vocabulary has that name", code: "name_taken"))
}

data Vocabulary is Json, Row { id: Int, name: Text }

fn list_vocabularies(_: SignedIn<Credential>, paging: Paging) -> Page<Vocabulary> {
  db.page<Vocabulary>(access.vocabularies(), "id", paging.page())
}

pub fn check_exists(edit tx: Tx, id: Int) {
  _ = error.found(tx.find<Vocabulary>(access.vocabularies(), id))
}
