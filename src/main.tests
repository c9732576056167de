// These tests run the real server beside an empty database, on a simulated network and clock.
import json
import keys { FakeKeys }
import server/db { Schema }
import server/scenarios { Reply, TestClient, anonymous, as_user }
import server/test_db

with scenarios

const admin_token: Str = "the admin's token for tests"

// The test database accepts any client, so its password is empty.
with Keys, KeyChecks =
  FakeKeys.with_keys([("DATABASE_URL", "".bytes), ("ADMIN_TOKEN", admin_token.bytes)])

fn with_server(scene: fn()) { test_db.run(main, database.Migrations.steps, scene) }

fn with_token(name: Str, token: Str) -> TestClient {
  as_user(name).with_header("authorization", "Bearer {token}")
}

fn admin() -> TestClient { with_token("admin", admin_token) }

fn add_account(role: Role) -> TestClient {
  body = json.object().text("name", role.name).text("role", role.name).finish()
  id = admin().post("/accounts", body).int_at("id")
  with_token("{role} {id}", admin().post("/accounts/{id}/token", "").text_at("token"))
}

// ## Accounts

test "only an admin hands out tokens, and a new token ends the last one" {
  with_server(() => {
    author = add_account(:author)
    expect author.get("/vocabularies").status() == 200
    expect anonymous().get("/vocabularies").status() == 401
    expect author.post("/accounts/2/token", "").status() == 403
    expect admin().post("/accounts/2/token", "").status() == 201
    expect author.get("/vocabularies").status() == 401
  })
}

// ## Vocabularies

test "a terminologist adds a vocabulary, under a name of its own" {
  with_server(() => {
    (terminologist, author) = (add_account(:terminologist), add_account(:author))
    body = `{"name":"Invented"}`
    expect author.post("/vocabularies", body).status() == 403
    expect terminologist.post("/vocabularies", body).status() == 201
    expect terminologist.post("/vocabularies", body).text_at("code") == "name_taken"
    expect author.get("/vocabularies").json_at("items") == `[{"id":1,"name":"Invented"}]`
  })
}
