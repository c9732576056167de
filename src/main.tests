// These tests run the real server beside an empty database, on a simulated network and clock.
import json
import keys { FakeKeys }
import sql
import tasks
import server/access_test { Customer }
import server/db { Schema }
import server/scenarios { Reply, TestClient, anonymous, as_user }
import server/test_db
import ./definitions { Definition }
import ./hierarchy { Entry }
import ./rules { Member, Rule }
import ./samples { DrawnRelease, DrawnRule }

with scenarios

const admin_token: Str = "the admin's token for tests"

// The test database accepts any client, so its password is empty.
with Keys, KeyChecks =
  FakeKeys.with_keys([("DATABASE_URL", "".bytes), ("ADMIN_TOKEN", admin_token.bytes)])

fn with_server(scene: fn()) { test_db.run(main, database.Migrations.steps, scene) }

fn with_token(name: Str, token: Str) -> TestClient {
  as_user(name).with_header("authorization", "Bearer {token}")
}

fn admin() -> TestClient { with_token("admin", admin_token) }

fn add_account(role: Role) -> TestClient {
  body = json.object().text("name", role.name).text("role", role.name).finish()
  id = admin().post("/accounts", body).int_at("id")
  with_token("{role} {id}", admin().post("/accounts/{id}/token", "").text_at("token"))
}

// ## Accounts

test "only an admin hands out tokens, and a new token ends the last one" {
  with_server(() => {
    author = add_account(:author)
    expect author.get("/vocabularies").status() == 200
    expect anonymous().get("/vocabularies").status() == 401
    expect author.post("/accounts/2/token", "").status() == 403
    expect admin().post("/accounts/2/token", "").status() == 201
    expect author.get("/vocabularies").status() == 401
  })
}

test "the first admin's account isn't given a token, since that wouldn't end ADMIN_TOKEN" {
  with_server(() => {
    (second_admin, reviewer) = (add_account(:admin), add_account(:reviewer))
    before = every_row()
    for client in [admin(), second_admin] {
      reply = client.post("/accounts/1/token", "")
      expect reply.status() == 409 and reply.text_at("code") == "first_admin"
      expect reply.text_at("error").contains("change ADMIN_TOKEN")
    }

    expect reviewer.post("/accounts/1/token", "").status() == 403
    expect anonymous().post("/accounts/1/token", "").status() == 401
    expect every_row() == before

    expect admin().post("/accounts", `{"name":"Ann","role":"author"}`).status() == 201
    expect admin().post("/accounts/2/token", "").status() == 201
    expect second_admin.get("/lists").status() == 401
  })
}

fn old_token(id: Int) -> Text { "the old token of account {id}" }

// Starts on the tables of a build that gave a token to any account. Account 2 is an admin, account
// 3 is a reviewer, and each of the three has its `old_token`.
fn with_old_tokens(scene: fn()) {
  inserts: [Sql] = [
    "insert into account (name, role) values ('second', 'admin'), ('third', 'reviewer')",
    "update account set token_hash = sha256(convert_to('the old token of account ' || id, 'utf8'))",
  ]
  test_db.run(main, database.Migrations.steps[..19], inserts: inserts, scene)
}

fn status_with(token: Str) -> Int { with_token("holder", token).get("/lists").status() }

test "a token that an earlier build gave the first admin has ended, and no other has" {
  with_old_tokens(() => {
    expect [1, 2, 3].map(id => status_with(old_token(id))) == [401, 200, 200]
    expect status_with(admin_token) == 200
  })
}

type AccountId = Int where 1 <= it <= 3
type TokenChange = replace(id: AccountId, is_by_first_admin: Bool) | change_setting
type TokenChanges = List<TokenChange> where it.size <= 6

test "only an account's newest token signs in, however its tokens are replaced" (
  changes: TokenChanges,
) {
  set_time_limit(120s)
  with_old_tokens(() => {
    // Each account's tokens, oldest first.
    var tokens: List<List<Text>> = [[old_token(1), admin_token], [old_token(2)], [old_token(3)]]
    for index, change in changes {
      match change {
        :replace(id, is_by_first_admin) => {
          caller = tokens[if is_by_first_admin { 0 } else { 1 }].last() else panic("it has one")
          reply = with_token("admin", caller).post("/accounts/{id}/token", "")
          if id != 1 or reply.status() == 201 { tokens[id - 1].push(reply.text_at("token")) }
        }
        :change_setting => {
          token = "{admin_token}, after change {index}"
          Keys.put("ADMIN_TOKEN", token)
          scenarios.start([])
          tokens[0].push(token)
        }
      }

      for given in tokens {
        expect given.map(token => status_with(token)) == List.filled(given.size - 1, 401) + [200]
      }
    }
  })
}

// ## Vocabularies

test "a terminologist adds a vocabulary, under a name of its own" {
  with_server(() => {
    (terminologist, author) = (add_account(:terminologist), add_account(:author))
    body = `{"name":"Invented"}`
    expect author.post("/vocabularies", body).status() == 403
    expect terminologist.post("/vocabularies", body).status() == 201
    expect terminologist.post("/vocabularies", body).text_at("code") == "name_taken"
    expect author.get("/vocabularies").json_at("items") == `[{"id":1,"name":"Invented"}]`
  })
}

// ## Releases

// One account of each role, and a vocabulary whose id is 1.
type Team { terminologist: TestClient, author: TestClient, reviewer: TestClient }

fn Team.new() -> Team {
  terminologist = add_account(:terminologist)
  expect terminologist.post("/vocabularies", `{"name":"Invented"}`).status() == 201
  Team { terminologist, author: add_account(:author), reviewer: add_account(:reviewer) }
}

fn release_body(label: Str, outline: Str) -> Text {
  json.object().put("label", label).put("terms", samples.entries(outline)).finish()
}

fn Team.try_load(self, label: Str, outline: Str, vocabulary: Int = 1) -> Reply {
  @terminologist.post("/vocabularies/{vocabulary}/releases", release_body(label, outline))
}

fn Team.load(self, label: Str, outline: Str) -> Int { @try_load(label, outline).int_at("id") }

// The codes in a list of terms in a reply, as in "rib skull".
fn codes_at(reply: Reply, path: Str) -> Text {
  List.filled_by(reply.int_at("{path}.size"), at => reply.text_at("{path}.{at}.code")).join(" ")
}

fn refusal(reply: Reply) -> Text { "{reply.status()} {reply.text_at("code")}" }

test "a release can be browsed by code, parent and name" {
  with_server(() => {
    team = Team()
    id = team.load("2026", samples.fractures)
    expect team.author.get("/releases/{id}").int_at("term_count") == 18
    expect team.author.get("/vocabularies/1/releases").text_at("items.0.label") == "2026"

    terms = "/releases/{id}/terms"
    expect team.author.get("{terms}?code=pathological").json_at("items")
      == `[{"code":"pathological","name":"The term pathological","parents":["fracture","lesion"]}]`
    expect codes_at(team.author.get("{terms}?code=patho"), "items") == ""
    expect codes_at(team.author.get("{terms}?parent=lesion"), "items") == "cyst pathological tumor"
    expect codes_at(team.author.get("{terms}?name=%25"), "items") == ""

    page = team.author.get("{terms}?name=ULNA&limit=1")
    expect codes_at(page, "items") == "pathological_ulna"
    expect codes_at(team.author.get("{terms}?name=ULNA&after={page.text_at("next")}"), "items")
      == "ulna"

    for path in ["/releases/9", "/releases/9/terms", "/vocabularies/9/releases"] {
      expect team.author.get(path).status() == 404
    }
  })
}

test "a term keeps 100 parents, even those whose codes are special in a Postgres array" {
  with_server(() => {
    team = Team()
    parents = List.filled_by(94, at => "p{at}") + ["NULL", `"`, `\`, `{a}`, "a,b", "'"]
    id = team.load("2026", "child {parents.join(" ")}; {parents.join("; ")}")
    expect team.author.get("/releases/{id}/terms?code=child").json_at("items.0.parents")
      == json.encode(parents.sorted())
    for parent in parents.last_items(7) {
      expanded = team.author.post("/releases/{id}/expand", rules_body("+{parent}* -{parent}"))
      expect codes_at(expanded, "terms") == "child"
    }
  })
}

test "a flawed release is refused whole, with the terms at fault" {
  with_server(() => {
    team = Team()
    for (outline, expected, terms) in [
      ("a; b a; a", "422 duplicate_code", `["a"]`),
      ("a; b c", "422 unknown_parent", `["c"]`),
      ("top; a top b; b a", "422 cycle", `["a","b"]`),
    ] {
      reply = team.try_load("2026", outline)
      expect refusal(reply) == expected and reply.json_at("terms") == terms
    }

    expect team.try_load("2026", "").status() == 400
    expect team.try_load("2026", "a", vocabulary: 9).status() == 404

    parents = List.filled(101, `"a"`).join(",")
    crowded = `{"label":"2026","terms":[{"code":"b","name":"B","parents":[PARENTS]}]}`
    expect team.terminologist.post("/vocabularies/1/releases", crowded.replace("PARENTS", parents))
        .status()
      == 400

    // Postgres can't store this name, which is only found after the release's row is added.
    with_nul = `{"label":"2026","terms":[{"code":"a","name":"A"},{"code":"b","name":"\u0000"}]}`
    expect team.terminologist.post("/vocabularies/1/releases", with_nul).status() == 400
    expect team.author.get("/vocabularies/1/releases").int_at("items.size") == 0

    _ = team.load("2026", "a")
    expect refusal(team.try_load("2026", "b")) == "409 label_taken"
  })
}

// If the database goes away in the middle of a request, its idempotency key can't be freed. A retry
// then gets 503 with a Retry-After until the hold on that key lapses.
fn wait_for_key_to_lapse() { scenarios.wait(30s) }

test "a release is loaded once and whole, whatever fails" {
  with_server(() => {
    loader = Team().terminologist.with_header("idempotency-key", "k")
    body = release_body("2026", "a; b a; c b")
    _ = simulate(() => loader.post("/vocabularies/1/releases", body))
    wait_for_key_to_lapse()
    id = loader.post("/vocabularies/1/releases", body).int_at("id")
    expect loader.get("/vocabularies/1/releases").int_at("items.size") == 1
    expect codes_at(loader.get("/releases/{id}/terms"), "items") == "a b c"
  })
}

// Sends a statement straight to the database, as a faulty route might, and says why it was refused.
fn objection(statement: sql.Statement) -> Text {
  with db.Pool = db.new_pool(), db.Db = test_db.of_scene() {
    db.transaction(tx => tx.execute(statement)) catch e { return e.operator_message() }
    "none"
  }
}

test "the database refuses to change a release" {
  with_server(() => {
    _ = Team().load("2026", "a; b a")
    expect objection("update release set term_count = 1").contains("release_is_final")
    expect objection("update term set parents = array[]::text[]").contains("term_is_final")
    expect objection("delete from term where code = 'b'").contains("term_is_kept")
  })
}

test "the database refuses to add a term to a release that's been loaded" {
  with_server(() => {
    team = Team()
    (first, _) = (team.load("2026", "a; b a"), team.load("2027", "a; b a; c a"))
    for (position, rule) in [(-1, "term_has_place"), (1, "term_pkey"), (2, "term_has_place")] {
      expect objection("insert into term values ({first}, {position}, 'c', 'C', array['a'])")
        .contains(rule)
    }

    expect codes_at(team.author.get("/releases/{first}/terms"), "items") == "a b"
  })
}

// Adds a release that says it has two terms, and a term at each of these positions.
fn release_with(positions: [Int]) -> sql.Statement {
  """
    with added as (
      insert into release (vocabulary_id, label, term_count) values (1, '2026', 2) returning id)
    insert into term
    select id, place, 't' || place, 'A term', array[]::text[]
    from added, unnest({positions}::bigint[]) place
    """
}

test "the database refuses a release that lacks some of its terms" {
  with_server(() => {
    _ = Team()
    expect objection(release_with([])).contains("release_is_whole")
    expect objection(release_with([0])).contains("release_is_whole")
    expect objection(release_with([0, 2])).contains("term_has_place")
    expect objection(release_with([0, 1])) == "none"
  })
}

test "each release is measured, even one that an earlier build loaded" {
  inserts: [Sql] = [
    "insert into vocabulary (name) values ('Old')",
    """
      with added as (
        insert into release (vocabulary_id, label, term_count) values (1, 'Old', 1) returning id)
      insert into term select id, 0, 'ab', 'Née', array[]::text[] from added
      """,
  ]
  test_db.run(main, database.Migrations.steps[..29], inserts: inserts, () => {
    expect Team().load("New", "a; bone a; c a bone") == 2
    expect test_db.rows("select release_extent::text from release_extent order by release_id")
      == [["(1,0,4,2)"], ["(2,3,33,4)"]]
  })
}

test "when two releases are loaded at once, each has just its own terms" {
  with_server(() => {
    team = Team()
    outlines = ["a; b a", "a; c a; d c"]
    ids = tasks.map_index(2, i => team.load("Release {i}", outlines[i]))
    expect ids.map(id => codes_at(team.author.get("/releases/{id}/terms"), "items"))
      == ["a b", "a c d"]
  })
}

test "loads of one vocabulary take turns, and one that's refused holds up none of the others" {
  with_server(() => {
    team = Team()
    unstorable = `{"label":"Flawed","terms":[{"code":"a","name":"\u0000"}]}`
    bodies = [unstorable] + ["One", "Two", "One", "Three"].map(label => release_body(label, "a"))
    (statuses, listings) = tasks.all(
      () => tasks.map(bodies, body => {
        team.terminologist.post("/vocabularies/1/releases", body).status()
      }),
      () => List.filled_by(20, _ => team.author.get("/vocabularies/1/releases").json_at("items")),
    )

    expect statuses.sorted() == [201, 201, 201, 400, 409]
    last = team.author.get("/vocabularies/1/releases").json_at("items")
    expect listings.all(listing => last.starts_with(listing.trim_suffix("]")))
  })
}

// ## Expanding and condensing

fn rules_body(text: Str) -> Text {
  json.object().put("rules", samples.definition(text)).finish()
}

test "a definition is expanded over a release" {
  with_server(() => {
    team = Team()
    path = "/releases/{team.load("2026", samples.fractures)}/expand"
    reply = team.author.post(path, rules_body("+arm_fracture* +rib -lesion* -arm_fracture"))
    expect codes_at(reply, "terms") == "radius rib ulna"
    expect reply.text_at("terms.0.name") == "The term radius"

    mistyped = team.author.post(path, rules_body("+fracture* -lesoin* -lesoin +hpi"))
    expect refusal(mistyped) == "422 unknown_code"
      and mistyped.json_at("terms") == `["hpi","lesoin"]`
    expect team.author.post(path, `{"rules":[{"action":"include","code":"rib"}]}`).status() == 400
    expect team.author.post("/releases/9/expand", rules_body("")).status() == 404
  })
}

test "a release that was stored in part, before the database refused that, isn't expanded" {
  inserts: [Sql] = [
    "insert into vocabulary (name) values ('Old')",
    "insert into release (vocabulary_id, label, term_count) values (1, 'Whole', 1), (1, 'Part', 2)",
    "insert into term values (1, 0, 'a', 'A', array[]::text[]), (2, 0, 'a', 'A', array[]::text[])",
  ]
  test_db.run(main, database.Migrations.steps[..15], inserts: inserts, () => {
    expect codes_at(admin().post("/releases/1/expand", rules_body("+a*")), "terms") == "a"
    expect admin().post("/releases/2/expand", rules_body("+a*")).status() == 500
  })
}

test "a hand-picked list is condensed to rules that expand to it again" {
  with_server(() => {
    team = Team()
    path = "/releases/{team.load("2026", samples.fractures)}"
    picks = `{"codes":["ulna","skull","rib","hip","fracture","arm_fracture","radius","rib"]}`
    condensed = team.author.post("{path}/condense", picks)
    expect condensed.body == rules_body("+fracture* -pathological*")
    expect codes_at(team.author.post("{path}/expand", condensed.body), "terms")
      == "arm_fracture fracture hip radius rib skull ulna"

    expect team.author.post("{path}/condense", `{"codes":[]}`).body == rules_body("")
    mistyped = team.author.post("{path}/condense", `{"codes":["rib","RIB"]}`)
    expect refusal(mistyped) == "422 unknown_code" and mistyped.json_at("terms") == `["RIB"]`
  })
}

const flat_fractures: Str = "FX; ANK FX; DENT FX; HIP FX; RIB FX; TOE FX"

// `option` is the JSON to send as `prefer_branches`, if any.
fn condense(client: TestClient, release: Int, codes: Str, option: Str? = none) -> Reply {
  var body = "\{\"codes\":{json.encode(codes.words().list())}"
  if option is some(value) { body.add(",\"prefer_branches\":{value}") }
  client.post("/releases/{release}/condense", body + "}")
}

test "preferring branches changes only the scope of rules, and saves nothing" {
  with_server(() => {
    team = Team()
    flat = team.load("Flat", flat_fractures)
    sprain = team.load("Sprain", "{flat_fractures}; SPRAIN")
    jaw = team.load("Jaw", "FX; ANK FX; DENT FX JAW; HIP FX; RIB FX; TOE FX; JAW")
    before = every_row()
    for (release, codes, plain, preferred) in [
      (flat, "HIP RIB", "+HIP +RIB", "+HIP* +RIB*"),
      (sprain, "FX ANK HIP RIB TOE SPRAIN", "+FX* -DENT* +SPRAIN", "+FX* -DENT* +SPRAIN*"),
      (jaw, "FX ANK HIP RIB TOE JAW", "+FX* -DENT* +JAW", "+FX* -DENT* +JAW*"),
      (flat, "FX ANK DENT HIP RIB TOE", "+FX*", "+FX*"),
      (flat, "", "", ""),

      // As branches, the rules for FX would change the list.
      (flat, "FX HIP", "+FX +HIP", "+FX +HIP*"),
      (flat, "ANK DENT HIP RIB TOE", "+FX* -FX", "+FX* -FX"),
    ] {
      expect condense(team.author, release, codes).body == rules_body(plain)
      expect condense(team.author, release, codes, "false").body == rules_body(plain)
      expect condense(team.author, release, codes, "true").body == rules_body(preferred)
    }

    expect every_row() == before
  })
}

test "anyone who is signed in may prefer branches, by true or false alone" {
  with_server(() => {
    release = Team().load("2026", flat_fractures)
    reader = add_account(:reader)
    expect condense(reader, release, "HIP", "true").body == rules_body("+HIP*")
    expect condense(anonymous(), release, "HIP", "true").status() == 401
    expect condense(reader, 9, "HIP", "true").status() == 404

    mistyped = condense(reader, release, "HIP NOPE", "true")
    expect refusal(mistyped) == "422 unknown_code" and mistyped.json_at("terms") == `["NOPE"]`
    for option in [`"yes"`, `"true"`, `""`, "1", "0", "null", "[]", `{}`] {
      expect condense(reader, release, "HIP", option).status() == 400
    }
  })
}

// ## Drafts

fn list_fields(name: Str, release: Int, definition: Str) -> json.Writer {
  json.object()
    .put("name", name)
    .put("release_id", release)
    .put("rules", samples.definition(definition))
}

fn Team.try_draft(self, name: Str, release: Int, definition: Str) -> Reply {
  @author.post("/lists", list_fields(name, release, definition).finish())
}

// Returns the new list's path.
fn Team.draft(self, name: Str, release: Int, definition: Str) -> Text {
  "/lists/{@try_draft(name, release, definition).int_at("id")}"
}

fn edit_body(revision: Int, name: Str, release: Int, definition: Str) -> Text {
  list_fields(name, release, definition).put("revision", revision).finish()
}

test "an author drafts a list, edits it and deletes it" {
  with_server(() => {
    team = Team()
    (first, second) = (team.load("2026", "a; b a"), team.load("2027", "a; b a; c a"))
    list = team.draft("All", first, "+a*")
    expect codes_at(team.reviewer.get("{list}/draft"), "terms") == "a b"

    expect team.author.put(list, edit_body(1, "Most", second, "+a* -b")).int_at("revision") == 2
    draft = team.reviewer.get("{list}/draft")
    expect codes_at(draft, "terms") == "a c" and draft.int_at("revision") == 2
    expect draft.json_at("rules") == json.encode(samples.definition("+a* -b"))
    expect team.reviewer.get("/lists").text_at("items.0.name") == "Most"

    expect team.author.delete(list).status() == 204
    expect team.author.get("{list}/draft").status() == 404
    expect team.author.put(list, edit_body(2, "Most", second, "+a*")).status() == 404
  })
}

test "any author may edit a draft, and becomes the author of that revision" {
  with_server(() => {
    team = Team()
    list = team.draft("All", team.load("2026", "a"), "+a")
    expect team.reviewer.get("{list}/draft").int_at("author_id") == 3
    expect add_account(:author).put(list, edit_body(1, "All", 1, "+a*")).status() == 200
    expect team.reviewer.get("{list}/draft").int_at("author_id") == 5
  })
}

test "a draft needs a release that has its codes, and a name of its own" {
  with_server(() => {
    team = Team()
    release = team.load("2026", "a; b a")
    (_, list) = (team.draft("One", release, "+a"), team.draft("Two", release, "+b"))
    expect refusal(team.try_draft("Three", 9, "+a")) == "422 unknown_release"
    expect refusal(team.try_draft("Three", release, "+a* -c")) == "422 unknown_code"
    expect refusal(team.try_draft("One", release, "+a")) == "409 name_taken"
    expect refusal(team.author.put(list, edit_body(1, "Two", release, "-c"))) == "422 unknown_code"
    expect refusal(team.author.put(list, edit_body(1, "One", release, "+b"))) == "409 name_taken"
  })
}

test "when two authors edit a draft at once, neither overwrites the other" {
  with_server(() => {
    team = Team()
    release = team.load("2026", "a; b a; c a")
    list = team.draft("All", release, "+a")
    (authors, codes) = ([team.author, add_account(:author)], ["b", "c"])
    replies =
      tasks.map_index(2, i => authors[i].put(list, edit_body(1, "All", release, "+{codes[i]}")))
    winner = if replies[0].status() == 200 { 0 } else { 1 }
    expect replies[winner].status() == 200 and refusal(replies[1 - winner]) == "409 stale_revision"
    expect codes_at(team.author.get("{list}/draft"), "terms") == codes[winner]
  })
}

// ## Approving

fn Team.approve(self, list: Str, revision: Int = 1) -> Reply {
  @reviewer.post("{list}/approve", json.object().put("revision", revision).finish())
}

fn Team.approved_codes(self, list: Str) -> Text {
  codes_at(@author.get("{list}/approved"), "terms")
}

test "a list is published once a reviewer approves the revision that they saw" {
  with_server(() => {
    team = Team()
    release = team.load("2026", "a; b a; c a")
    list = team.draft("All", release, "+a*")
    expect refusal(team.author.get("{list}/approved")) == "409 not_approved"
    expect team.author.get("/lists").json_at("items") == `[{"id":1,"name":"All"}]`

    expect team.author.put(list, edit_body(1, "All", release, "+a* -b")).status() == 200
    expect refusal(team.approve(list, revision: 1)) == "409 stale_revision"
    expect team.approve(list, revision: 2).int_at("version") == 1

    approved = add_account(:reader).get("{list}/approved")
    expect codes_at(approved, "terms") == "a c" and approved.int_at("term_count") == 2
    expect approved.int_at("release_id") == release and approved.int_at("reviewer_id") == 4
    expect team.author.get("{list}/versions/1").body == approved.body
    expect team.author.get("/lists").int_at("items.0.version") == 1
    for path in ["{list}/versions/2", "/lists/9/versions", "/lists/9/approved"] {
      expect team.author.get(path).status() == 404
    }
  })
}

test "a list with no terms can be approved" {
  with_server(() => {
    team = Team()
    list = team.draft("None", team.load("2026", "a"), "+a -a")
    expect team.approve(list).status() == 201 and team.approved_codes(list) == ""
  })
}

test "an approved list can't be edited, deleted or approved again, and a release leaves it alone" {
  with_server(() => {
    team = Team()
    release = team.load("2026", "a; b a")
    list = team.draft("All", release, "+a*")
    expect team.approve(list).status() == 201
    approved = team.author.get("{list}/approved").body

    expect refusal(team.author.put(list, edit_body(1, "All", release, "+a")))
      == "409 already_approved"
    expect refusal(team.author.delete(list)) == "409 already_approved"
    expect refusal(team.approve(list)) == "409 already_approved"
    _ = team.load("2027", "a; c a")
    expect team.author.get("{list}/approved").body == approved
  })
}

test "when an edit races an approval, the reviewer approves what they saw or nothing" {
  with_server(() => {
    team = Team()
    release = team.load("2026", "a; b a")
    list = team.draft("All", release, "+a*")
    (delayed, delay) = (each(0, 1), each(0us, 100us, 1ms, 10ms))
    statuses = tasks.map_index(2, i => {
      if i == delayed { _ = tasks.sleep(delay) }
      if i == 0 { return team.approve(list).status() }
      team.author.put(list, edit_body(1, "All", release, "+b")).status()
    })

    if statuses == [201, 409] {
      expect team.approved_codes(list) == "a b"
      expect team.author.get("{list}/approved").json_at("rules")
        == json.encode(samples.definition("+a*"))
    } else {
      expect statuses == [409, 200]
      expect refusal(team.author.get("{list}/approved")) == "409 not_approved"
    }
  })
}

test "when a deletion races an approval, the list is either approved or gone" {
  with_server(() => {
    team = Team()
    list = team.draft("All", team.load("2026", "a; b a"), "+a*")
    (delayed, delay) = (each(0, 1), each(0us, 100us, 1ms, 10ms, 20ms, 50ms, 60ms, 200ms))
    statuses = tasks.map_index(2, i => {
      if i == delayed { _ = tasks.sleep(delay) }
      if i == 0 { team.approve(list).status() } else { team.author.delete(list).status() }
    })

    if statuses == [201, 409] {
      expect team.approved_codes(list) == "a b"
    } else {
      expect statuses == [404, 204]
      expect team.author.get("{list}/approved").status() == 404
    }
  })
}

test "the database refuses to change an approved list" {
  with_server(() => {
    team = Team()
    expect team.approve(team.draft("All", team.load("2026", "a; b a"), "+a*")).status() == 201
    expect objection("update list_version set codes = array['a']").contains("version_is_final")
    expect objection("delete from list_version").contains("version_is_kept")
    expect objection("update code_list set revision = 2").contains("approved_list_is_final")

    _ = team.draft("Other", 1, "+a")
    expect objection("""
      insert into list_version (list_id, version, release_id, codes, reviewer_id)
      select id, 1, 1, array['a'], author_id from code_list where name = 'Other'
      """)
      .contains("version_has_reviewer")
  })
}

fn first_version(list_id: Int, release_id: Int) -> sql.Statement {
  """
    insert into list_version (list_id, version, release_id, codes, reviewer_id)
    values ({list_id}, 1, {release_id}, array['a'], 4)
    """
}

test "the database refuses a first version on any release but its draft's" {
  with_server(() => {
    team = Team()
    ids = ["2025", "2026", "2027"].map(label => team.load(label, "a"))
    _ = team.draft("All", ids[1], "+a")
    expect objection(first_version(1, ids[0])).contains("first_version_is_the_draft")
    expect objection(first_version(1, ids[2])).contains("first_version_is_the_draft")
    expect objection(first_version(1, ids[1])) == "none"
  })
}

test "a version that has a code which its release lacks isn't shown without it" {
  with_server(() => {
    team = Team()
    list = team.draft("All", team.load("2026", "b"), "+b")
    expect objection(first_version(1, 1)) == "none"
    expect team.author.get("{list}/approved").status() == 500
  })
}

test "the database refuses to store a token for the first admin" {
  with_server(() => {
    expect objection("update account set token_hash = sha256('a token') where id = 1")
      .contains("first_admin_has_no_token")
  })
}

test "the database refuses to make an author a reviewer" {
  with_server(() => {
    _ = add_account(:author)
    expect objection("update account set role = 'reviewer' where id = 2").contains("role_is_final")
  })
}

// ## New releases

// Returns the path of a list that's been approved.
fn Team.publish(self, name: Str, release: Int, definition: Str) -> Text {
  list = @draft(name, release, definition)
  expect @approve(list).status() == 201
  list
}

fn accept(reviewer: TestClient, list: Str, version: Int, release: Int) -> Reply {
  reviewer.post(
    "{list}/accept",
    json.object().put("version", version).put("release_id", release).finish(),
  )
}

test "a reviewer sees what a release would change, and the list changes only when they accept" {
  with_server(() => {
    team = Team()
    first = team.load("2026", "fracture; lesion; rib fracture; hip fracture; toe; cyst lesion")
    list = team.publish("Fractures", first, "+fracture* -lesion* -cyst")
    second = team.load("2027", "fracture; lesion; rib fracture; hip fracture lesion; toe fracture")

    report = team.reviewer.get("{list}/differences/{second}")
    expect report.int_at("version") == 1 and report.int_at("from_release_id") == first
    expect codes_at(report, "entering") == "toe" and codes_at(report, "leaving") == "hip"
    expect report.json_at("entering.0.causes")
      == `[{"change":"link_added","child":"toe","parent":"fracture","action":"include"}]`
    expect report.json_at("leaving.0.causes")
      == `[{"change":"link_added","child":"hip","parent":"lesion","action":"exclude"}]`
    expect report.json_at("idle_rules") == json.encode(samples.definition("-cyst"))
    expect team.approved_codes(list) == "fracture hip rib"

    expect accept(team.reviewer, list, 1, second).int_at("version") == 2
    expect team.approved_codes(list) == "fracture rib toe"
    expect codes_at(team.author.get("{list}/versions/1"), "terms") == "fracture hip rib"
    expect team.author.get("{list}/versions").int_at("items.1.release_id") == second
  })
}

// Approves a list on release 1, from the rules in this reply.
fn Team.publish_condensed(self, name: Str, condensed: Reply) -> Text {
  @publish(name, 1, samples.written(json.decode<Definition>(condensed.body).rules))
}

test "a new kind of a picked term enters the list only if branches were preferred" {
  with_server(() => {
    team = Team()
    first = team.load("2026", flat_fractures)
    branches = team.publish_condensed("Branches", condense(team.author, first, "HIP RIB", "true"))
    terms = team.publish_condensed("Terms", condense(team.author, first, "HIP RIB"))
    expect team.approved_codes(branches) == "HIP RIB" and team.approved_codes(terms) == "HIP RIB"
    second = team.load("2027", "{flat_fractures}; NECK HIP; HEEL ANK")

    report = team.reviewer.get("{branches}/differences/{second}")
    to_hip = `{"change":"link_added","child":"NECK","parent":"HIP","action":"include"}`
    expect codes_at(report, "entering") == "NECK" and codes_at(report, "leaving") == ""
    expect report.json_at("entering.0.causes") == `[{"change":"term_added"},` + to_hip + "]"

    unmoved = team.reviewer.get("{terms}/differences/{second}")
    expect codes_at(unmoved, "entering") == "" and codes_at(unmoved, "leaving") == ""
  })
}

test "a list that's condensed from every fracture is offered a new fracture, and not a sprain" {
  with_server(() => {
    team = Team()
    outline = "FX; ARM; LEG; A1 FX ARM; A2 FX ARM; A3 FX ARM; L1 FX LEG; L2 FX LEG; L3 FX LEG"
    (first, picks) = (team.load("2026", outline), "A1 A2 A3 L1 L2 L3")
    condensed = condense(team.author, first, picks)
    expect condensed.body == rules_body("+FX* -FX")
    expect condense(team.author, first, picks, "true").body == condensed.body

    list = team.publish_condensed("Fractures", condensed)
    second = team.load("2027", "{outline}; RIB FX; SPRAIN ARM")
    report = team.reviewer.get("{list}/differences/{second}")
    expect codes_at(report, "entering") == "RIB" and codes_at(report, "leaving") == ""
  })
}

test "a report has both links that take a term out, though the term is given one" {
  with_server(() => {
    team = Team()
    first = team.load("2026", "FX; LES; TUM; PATH; X FX PATH")
    list = team.publish("Fractures", first, "+FX* -LES* -TUM*")
    second = team.load("2027", "FX; LES; TUM; PATH LES TUM; X FX PATH")

    report = team.reviewer.get("{list}/differences/{second}")
    to_les = `{"change":"link_added","child":"PATH","parent":"LES","action":"exclude"}`
    to_tum = `{"change":"link_added","child":"PATH","parent":"TUM","action":"exclude"}`
    expect codes_at(report, "leaving") == "X" and report.json_at("leaving.0.causes") == "[{to_les}]"
    expect report.json_at("links") == "[{to_les},{to_tum}]"
  })
}

test "a rule for a branch that's been retired is called idle, though no term moves" {
  with_server(() => {
    team = Team()
    list = team.publish("All", team.load("2026", "a; x a; y a"), "+a* -x* +y* -y")
    later = team.load("2027", "a")
    expect team.reviewer.get("{list}/differences/{later}").json_at("idle_rules")
      == json.encode(samples.definition("-x* +y* -y"))
    expect team.reviewer.get("/releases/{later}/impact").int_at("items.0.idle_rule_count") == 3
  })
}

test "each version has its own terms in order of code, with the names that they had in its release" {
  with_server(() => {
    team = Team()
    outline = "top; b top; a10 top; a1; a top; NULL top; B top; A"
    list = team.publish("Most", team.load("2026", outline), "+top*")
    renamed = release_body("2027", "{outline}; a2 top").replace("The term", "Renamed")
    second = team.terminologist.post("/vocabularies/1/releases", renamed).int_at("id")
    expect accept(team.reviewer, list, 1, second).status() == 201

    (before, after) = (team.author.get("{list}/versions/1"), team.author.get("{list}/approved"))
    expect codes_at(before, "terms") == "B NULL a a10 b top"
    expect codes_at(after, "terms") == "B NULL a a10 a2 b top"
    expect before.text_at("terms.3.name") == "The term a10"
    expect after.text_at("terms.3.name") == "Renamed a10"
  })
}

test "a list only moves from the version that was reviewed, to a later release of its vocabulary" {
  with_server(() => {
    team = Team()
    (first, second) = (team.load("2025", "a"), team.load("2026", "a; b a"))
    (third, fourth) = (team.load("2027", "a; c a"), team.load("2028", "a; d a"))
    expect team.terminologist.post("/vocabularies", `{"name":"Other"}`).status() == 201
    foreign = team.try_load("2029", "a", vocabulary: 2).int_at("id")

    list = team.draft("All", second, "+a*")
    expect refusal(accept(team.reviewer, list, 1, third)) == "409 not_approved"
    expect team.approve(list).status() == 201
    for release in [first, second, foreign] {
      expect refusal(team.reviewer.get("{list}/differences/{release}")) == "409 not_later"
      expect refusal(accept(team.reviewer, list, 1, release)) == "409 not_later"
      expect objection("""
        insert into list_version (list_id, version, release_id, codes, reviewer_id)
        values (1, 2, {release}, array['a'], 4)
        """)
        .contains("version_has_later_release")
    }

    expect refusal(accept(team.reviewer, list, 1, 99)) == "422 unknown_release"
    expect accept(team.reviewer, list, 1, third).status() == 201
    expect refusal(accept(team.reviewer, list, 1, fourth)) == "409 stale_version"
    expect codes_at(team.reviewer.get("{list}/differences/{fourth}"), "leaving") == "c"
    expect team.approved_codes(list) == "a c"
  })
}

test "when two reviewers accept different releases at once, only one does" {
  with_server(() => {
    team = Team()
    list = team.publish("All", team.load("2026", "a"), "+a*")
    later = [team.load("2027", "a; b a"), team.load("2028", "a; c a")]
    reviewers = [team.reviewer, add_account(:reviewer)]
    replies = tasks.map_index(2, i => accept(reviewers[i], list, 1, later[i]))
    winner = if replies[0].status() == 201 { 0 } else { 1 }
    expect replies[winner].status() == 201 and refusal(replies[1 - winner]) == "409 stale_version"
    expect team.approved_codes(list) == ["a b", "a c"][winner]
  })
}

test "a release is accepted once and whole, whatever fails" {
  with_server(() => {
    team = Team()
    list = team.publish("All", team.load("2026", "a; b a"), "+a*")
    (later, reviewer) =
      (team.load("2027", "a; c a"), team.reviewer.with_header("idempotency-key", "k"))
    reply = simulate(() => accept(reviewer, list, 1, later))
    codes = team.approved_codes(list)
    expect codes == "a c" or (codes == "a b" and reply.end is not :status(201))

    wait_for_key_to_lapse()
    expect accept(reviewer, list, 1, later).int_at("version") == 2
    expect team.approved_codes(list) == "a c"
    expect reviewer.get("{list}/versions").int_at("items.size") == 2
  })
}

// Writes each list of an impact report as its name, and how many terms enter and leave.
fn impacts(reply: Reply) -> List<Text> {
  List.filled_by(reply.int_at("items.size"), at => {
    (entering, leaving) =
      (reply.int_at("items.{at}.entering_count"), reply.int_at("items.{at}.leaving_count"))
    "{reply.text_at("items.{at}.name")} +{entering} -{leaving}"
  })
}

test "a release's impact has every approved list that has yet to accept it" {
  with_server(() => {
    team = Team()
    first = team.load("2026", "a; b a; x; y x")
    changed = team.publish("Changed", first, "+a* +b")
    _ = team.publish("Same", first, "+x*")
    _ = team.draft("Draft", first, "+a*")
    expect team.terminologist.post("/vocabularies", `{"name":"Other"}`).status() == 201
    _ = team.publish("Foreign", team.try_load("2026", "a", vocabulary: 2).int_at("id"), "+a*")

    second = team.load("2027", "a; c a; d c; x; y x")
    path = "/releases/{second}/impact"
    expect impacts(team.reviewer.get(path)) == ["Changed +2 -1", "Same +0 -0"]
    page = team.reviewer.get("{path}?limit=1")
    expect page.int_at("items.0.idle_rule_count") == 1
    expect impacts(team.reviewer.get("{path}?after={page.text_at("next")}")) == ["Same +0 -0"]
    expect impacts(team.reviewer.get("/releases/{first}/impact")) == []

    expect accept(team.reviewer, changed, 1, second).status() == 201
    expect impacts(team.reviewer.get(path)) == ["Same +0 -0"]
    third = team.load("2028", "a; c a; x")
    expect impacts(team.reviewer.get("/releases/{third}/impact")) == ["Changed +0 -1", "Same +0 -1"]
  })
}

// ## Amendments

const old_rules: Str = "+FX* -LES* +OLD"
const new_rules: Str = "+FX* -LES* +NEW -DENT"
const second_outline: Str = "FX; LES; NEW; HIP FX; RIB FX; DENT FX; TOE FX"

// Approves a list of FX, HIP, OLD and RIB on release 1, and loads release 2. Returns the list's
// path.
fn Team.publish_fractures(self, later: Str = second_outline) -> Text {
  list = @publish("Fractures", @load("2026", "FX; LES; OLD; HIP FX; RIB FX"), old_rules)
  expect @load("2027", later) == 2
  list
}

fn proposal(version: Int, release: Int, definition: [Rule], reason: Str = "A reason") -> Text {
  json.object()
    .put("version", version)
    .put("release_id", release)
    .put("rules", definition)
    .put("reason", reason)
    .finish()
}

fn Team.try_propose(self, list: Str, definition: Str, version: Int = 1, release: Int = 2) -> Reply {
  @author.post("{list}/amendments", proposal(version, release, samples.definition(definition)))
}

// Returns the amendment's path.
fn Team.propose(self, list: Str, definition: Str, version: Int = 1, release: Int = 2) -> Text {
  reply = @try_propose(list, definition, version, release)
  expect reply.status() == 201
  "/amendments/{reply.int_at("id")}"
}

// The status of each of a list's amendments, as in "withdrawn open".
fn Team.statuses(self, list: Str) -> Text {
  page = @reviewer.get("{list}/amendments")
  List.filled_by(page.int_at("items.size"), at => page.text_at("items.{at}.status")).join(" ")
}

test "an author proposes an amendment, which changes no list" {
  with_server(() => {
    team = Team()
    list = team.publish_fractures()
    approved = team.author.get("{list}/approved").body
    expect team.statuses(list) == "" and team.statuses(team.draft("Draft", 1, "+FX")) == ""
    expect team.author.get("/lists/9/amendments").status() == 404

    _ = team.propose(list, new_rules)
    expect add_account(:reader).get("{list}/amendments").json_at("items.0")
      == `{"id":1,"list_id":1,"version":1,"release_id":2,"reason":"A reason","author_id":3,"status":"open"}`
    expect team.author.get("{list}/approved").body == approved
  })
}

test "a proposal is refused wherever an acceptance would be, and for its reason or a new rule" {
  with_server(() => {
    team = Team()
    list = team.publish_fractures()
    expect team.terminologist.post("/vocabularies", `{"name":"Other"}`).status() == 201
    foreign = team.try_load("2028", second_outline, vocabulary: 2).int_at("id")
    draft = team.draft("Draft", 1, "+FX")
    before = every_row()

    expect refusal(team.try_propose(list, new_rules, version: 2)) == "409 stale_version"
    expect refusal(team.try_propose(list, new_rules, release: 1)) == "409 not_later"
    expect refusal(team.try_propose(list, new_rules, release: foreign)) == "409 not_later"
    expect refusal(team.try_propose(list, new_rules, release: 9)) == "422 unknown_release"
    expect refusal(team.try_propose(draft, new_rules)) == "409 not_approved"
    expect team.try_propose("/lists/9", new_rules).status() == 404
    expect team.reviewer.post("{list}/amendments", proposal(1, 2, [])).status() == 403
    for reason in ["", "é".repeat(2001)] {
      expect team.author.post("{list}/amendments", proposal(1, 2, [], reason)).status() == 400
    }

    for definition in ["+OLD*", "-OLD", "{old_rules} +OLD*"] {
      reply = team.try_propose(list, definition)
      expect refusal(reply) == "422 unknown_code" and reply.json_at("terms") == `["OLD"]`
    }

    expect every_row() == before
    longest = proposal(1, 2, samples.definition("{old_rules} +NEW"), "é".repeat(2000))
    expect team.author.post("{list}/amendments", longest).status() == 201
  })
}

test "an open amendment holds up its own list on every release, and is in its impact rows" {
  with_server(() => {
    team = Team()
    list = team.publish_fractures()
    other = team.publish("Other", 1, "+LES")
    third = team.load("2028", second_outline)
    _ = team.propose(list, new_rules)
    for release in [2, third] {
      expect refusal(team.try_propose(list, "+FX", release: release)) == "409 amendment_open"
      expect refusal(team.try_propose(list, "+mistyped", release: release)) == "409 amendment_open"
      expect refusal(accept(team.reviewer, list, 1, release)) == "409 amendment_open"

      impact = team.reviewer.get("/releases/{release}/impact")
      expect impacts(impact) == ["Fractures +2 -1", "Other +0 -0"]
      expect impact.int_at("items.0.idle_rule_count") == 1
      expect impact.int_at("items.0.amendment_id") == 1
      expect not impact.json_at("items.1").contains("amendment_id")
    }

    expect accept(team.reviewer, other, 1, 2).status() == 201
  })
}

test "of a proposal and an acceptance at once, or two proposals, exactly one succeeds" {
  with_server(() => {
    team = Team()
    list = team.publish_fractures()
    (is_acceptance, delayed, delay) = (each(true, false), each(0, 1), each(0us, 1ms, 10ms))
    replies = tasks.map_index(2, i => {
      if i == delayed { _ = tasks.sleep(delay) }
      if i == 1 and is_acceptance { return accept(team.reviewer, list, 1, 2) }
      team.try_propose(list, new_rules)
    })

    winner = if replies[0].status() == 201 { 0 } else { 1 }
    expect replies[winner].status() == 201
    if winner == 1 and is_acceptance {
      expect refusal(replies[0]) == "409 stale_version" and team.statuses(list) == ""
      expect team.approved_codes(list) == "DENT FX HIP RIB TOE"
    } else {
      expect refusal(replies[1 - winner]) == "409 amendment_open" and team.statuses(list) == "open"
      expect team.approved_codes(list) == "FX HIP OLD RIB"
    }
  })
}

test "the database refuses to pass over an open amendment, or to remove it" {
  with_server(() => {
    team = Team()
    _ = team.propose(team.publish_fractures(), new_rules)
    expect objection("delete from amendment").contains("amendment_is_kept")
    expect objection("""
      insert into amendment (list_id, version, release_id, definition, reason, author_id)
      select list_id, version, release_id, definition, reason, author_id from amendment
      """)
      .contains("one_open_amendment")
    expect objection("""
      insert into list_version (list_id, version, release_id, codes, reviewer_id)
      values (1, 2, 2, array['FX'], 4)
      """)
      .contains("version_waits_for_amendment")
  })
}

fn Team.reject(self, amendment: Str, note: Str = "Keep DENT") -> Reply {
  @reviewer.post("{amendment}/reject", json.object().put("note", note).finish())
}

fn Team.withdraw(self, amendment: Str) -> Reply { @author.post("{amendment}/withdraw", `{}`) }

test "a reviewer rejects an amendment with a note, and may then accept the release as it is" {
  with_server(() => {
    team = Team()
    list = team.publish_fractures()
    amendment = team.propose(list, new_rules)
    expect team.reject(amendment, "").status() == 400
    expect team.reject(amendment, "é".repeat(2001)).status() == 400
    expect team.reject("/amendments/9").status() == 404

    rejected = team.reject(amendment)
    expect rejected.status() == 200 and rejected.text_at("status") == "rejected"
    expect refusal(team.approve_amendment(amendment)) == "409 not_open"
    expect refusal(team.reject(amendment, "Another note")) == "409 not_open"
    expect refusal(team.withdraw(amendment)) == "409 not_open"
    expect team.author.get("{list}/amendments")
      .json_at("items.0")
      .ends_with(`"status":"rejected","closed_by":4,"note":"Keep DENT"}`)
    expect team.approved_codes(list) == "FX HIP OLD RIB"
    expect not team.reviewer.get("/releases/2/impact").contains("amendment_id")

    expect accept(team.reviewer, list, 1, 2).int_at("version") == 2
    expect team.approved_codes(list) == "DENT FX HIP RIB TOE"
    expect team.author.get("{list}/approved").json_at("rules") == rules_json(old_rules)
    expect team.author.get(amendment).text_at("note") == "Keep DENT"
  })
}

test "any author may withdraw an amendment, and a list's amendments are paged oldest first" {
  with_server(() => {
    team = Team()
    list = team.publish_fractures()
    amendment = team.propose(list, new_rules)
    expect team.withdraw("/amendments/9").status() == 404
    expect add_account(:author).post("{amendment}/withdraw", `{}`).status() == 200
    expect refusal(team.withdraw(amendment)) == "409 not_open"
    expect refusal(team.reject(amendment)) == "409 not_open"

    _ = team.propose(team.publish("Other", 1, "+LES"), "+FX")
    _ = team.propose(list, "+FX")
    expect team.statuses(list) == "withdrawn open"
    page = team.reviewer.get("{list}/amendments?limit=1")
    expect page.json_at("items").ends_with(`"author_id":3,"status":"withdrawn","closed_by":5}]`)
    expect team.reviewer.get("{list}/amendments?after={page.text_at("next")}").int_at("items.0.id")
      == 3
  })
}

test "the database refuses to edit an amendment, or to close it twice or as the wrong role" {
  with_server(() => {
    team = Team()
    _ = team.propose(team.publish_fractures(), new_rules)
    edits: [sql.Statement] = [
      "update amendment set status = 'withdrawn', closed_by = 3, reason = 'Another'",
      "update amendment set status = 'withdrawn', closed_by = 3, release_id = 1",
      "update amendment set status = 'withdrawn', closed_by = 3, definition = '[]'",
    ]
    for statement in edits {
      expect objection(statement).contains("amendment_is_only_closed")
    }

    expect objection("update amendment set status = 'rejected', closed_by = 3, note = 'No'")
      .contains("amendment_is_closed_by_role")
    expect objection("update amendment set status = 'withdrawn', closed_by = 4")
      .contains("amendment_is_closed_by_role")

    expect objection("update amendment set status = 'withdrawn', closed_by = 3") == "none"
    expect objection("update amendment set status = 'rejected', closed_by = 4, note = 'No'")
      .contains("amendment_is_only_closed")
  })
}

fn rules_json(text: Str) -> Text { json.encode(samples.definition(text)) }

test "an amendment's report has what approving it would change, and why" {
  with_server(() => {
    team = Team()
    amendment = team.propose(team.publish_fractures(), new_rules)
    report = add_account(:reader).get(amendment)
    expect report.text_at("status") == "open" and report.text_at("reason") == "A reason"
    expect report.int_at("version") == 1 and report.int_at("release_id") == 2
    expect report.json_at("rules") == rules_json(new_rules)
    expect report.json_at("rules_added") == rules_json("-DENT +NEW")
    expect report.json_at("rules_removed") == rules_json("+OLD")

    to_fx = `{"change":"link_added","child":"TOE","parent":"FX","action":"include"}`
    expect codes_at(report, "entering") == "NEW TOE" and codes_at(report, "kept_out") == "DENT"
    expect report.json_at("entering.0.causes")
      == `[{"change":"rule_added","action":"include","scope":"term","code":"NEW"}]`
    expect report.json_at("entering.1.causes") == "[\{\"change\":\"term_added\"},{to_fx}]"
    expect report.json_at("leaving")
      == `[{"code":"OLD","name":"The term OLD","causes":[{"change":"term_removed"}]}]`
    expect report.json_at("kept_out.0.causes")
      == `[{"change":"rule_added","action":"exclude","scope":"term","code":"DENT"}]`
    expect report.json_at("links") == "[{to_fx}]"
    expect report.json_at("kept_in") == "[]" and report.json_at("idle_rules") == "[]"
    expect team.author.get("/amendments/9").status() == 404
  })
}

test "a report shows that naming an excluded term doesn't keep it in, and what does" {
  with_server(() => {
    team = Team()
    list = team.publish_fractures(later: "FX; LES; OLD; HIP FX LES; RIB FX")
    naming = team.propose(list, "{old_rules} +HIP")
    report = team.reviewer.get(naming)
    to_les = `[{"change":"link_added","child":"HIP","parent":"LES","action":"exclude"}]`
    expect codes_at(report, "leaving") == "HIP" and report.json_at("leaving.0.causes") == to_les
    expect report.json_at("links") == to_les
    expect add_account(:author).post("{naming}/withdraw", `{}`).status() == 200

    narrowing = team.reviewer.get(team.propose(list, "+FX* +OLD -LES"))
    expect codes_at(narrowing, "leaving") == "" and codes_at(narrowing, "kept_in") == "HIP"
    expect narrowing.json_at("kept_in.0.causes")
      == `[{"change":"rule_removed","action":"exclude","scope":"branch","code":"LES"}]`
    expect team.statuses(list) == "withdrawn open"
  })
}

test "an amendment may keep a rule whose term is retired, and its report calls that idle" {
  with_server(() => {
    team = Team()
    amendment = team.propose(team.publish_fractures(), "{old_rules} +NEW")
    expect team.reviewer.get(amendment).json_at("idle_rules") == rules_json("+OLD")
  })
}

fn Team.approve_amendment(self, amendment: Str) -> Reply {
  @reviewer.post("{amendment}/approve", `{}`)
}

// What an amendment's reply has after its own fields.
fn Team.report_of(self, amendment: Str) -> Text {
  (_, report) = @reviewer.get(amendment).body.cut_text(`"rules":`)
  report else panic("an amendment has rules")
}

test "approving an amendment gives the next version its release and rules, and changes no other" {
  with_server(() => {
    team = Team()
    list = team.publish_fractures()
    (first, draft) = (team.author.get("{list}/approved").body, team.author.get("{list}/draft").body)
    amendment = team.propose(list, new_rules)
    expect team.approve_amendment("/amendments/9").status() == 404

    reply = team.approve_amendment(amendment)
    expect reply.status() == 201 and reply.body == `{"version":2,"amendment_id":1}`
    second = team.author.get("{list}/approved")
    expect codes_at(second, "terms") == "FX HIP NEW RIB TOE"
    expect second.json_at("rules") == rules_json(new_rules)
    expect second.int_at("release_id") == 2 and second.int_at("amendment_id") == 1
    expect team.author.get("{list}/versions").int_at("items.1.amendment_id") == 1
    expect team.author.get("{list}/versions/1").body == first
    expect team.author.get("{list}/draft").body == draft

    closed = team.author.get(amendment)
    expect closed.text_at("status") == "approved" and closed.int_at("closed_by") == 4
    expect refusal(team.approve_amendment(amendment)) == "409 not_open"
    expect refusal(team.reject(amendment)) == "409 not_open"
    expect refusal(team.withdraw(amendment)) == "409 not_open"
  })
}

test "later reports, impacts, acceptances and proposals use the rules in force" {
  with_server(() => {
    team = Team()
    list = team.publish_fractures()
    amendment = team.propose(list, new_rules)
    shown = team.report_of(amendment)
    expect team.approve_amendment(amendment).status() == 201

    outline = "FX; LES; NEW; HIP FX; RIB FX; TOE FX; ANK FX"
    third = team.load("2028", outline)
    report = team.reviewer.get("{list}/differences/{third}")
    expect codes_at(report, "entering") == "ANK" and codes_at(report, "leaving") == ""
    expect report.json_at("idle_rules") == rules_json("-DENT")
    impact = team.reviewer.get("/releases/{third}/impact")
    expect impacts(impact) == ["Fractures +1 -0"] and impact.int_at("items.0.idle_rule_count") == 1

    expect accept(team.reviewer, list, 2, third).body == `{"version":3}`
    accepted = team.author.get("{list}/approved")
    expect codes_at(accepted, "terms") == "ANK FX HIP NEW RIB TOE"
    expect accepted.json_at("rules") == rules_json(new_rules)
      and not accepted.contains("amendment_id")
    expect team.report_of(amendment) == shown

    fourth = team.load("2029", outline)
    expect refusal(team.try_propose(list, old_rules, 3, fourth)) == "422 unknown_code"
    expect team.reviewer.get(team.propose(list, "+FX* -DENT", 3, fourth)).json_at("rules_removed")
      == rules_json("-LES* +NEW")
  })
}

test "when an approval races another decision, exactly one succeeds" {
  with_server(() => {
    team = Team()
    list = team.publish_fractures()
    amendment = team.propose(list, new_rules)
    rival = each(0, 1, 2)
    (delayed, delay) = (each(0, 1), each(0us, 1ms, 10ms, 50ms))
    replies = tasks.map_index(2, i => {
      if i == delayed { _ = tasks.sleep(delay) }
      match i * rival {
        0 => team.approve_amendment(amendment)
        1 => team.reject(amendment)
        else => team.withdraw(amendment)
      }
    })

    winner = if replies[0].status() < 300 { 0 } else { 1 }
    expect replies[winner].status() < 300 and refusal(replies[1 - winner]) == "409 not_open"
    status = ["approved", "rejected", "withdrawn"][winner * rival]
    expect team.statuses(list) == status
    expect team.approved_codes(list)
      == if status == "approved" { "FX HIP NEW RIB TOE" } else { "FX HIP OLD RIB" }
  })
}

test "an amendment is approved once and with its version, whatever fails" {
  with_server(() => {
    team = Team()
    list = team.publish_fractures()
    approval = "{team.propose(list, new_rules)}/approve"
    reviewer = team.reviewer.with_header("idempotency-key", "k")
    reply = simulate(() => reviewer.post(approval, `{}`))
    found = "{team.statuses(list)}: {team.approved_codes(list)}"
    expect found == "approved: FX HIP NEW RIB TOE"
      or (found == "open: FX HIP OLD RIB" and reply.end is not :status(201))

    wait_for_key_to_lapse()
    expect reviewer.post(approval, `{}`).int_at("version") == 2
    expect team.approved_codes(list) == "FX HIP NEW RIB TOE"
    expect reviewer.get("{list}/versions").int_at("items.size") == 2
  })
}

// Closes amendment 1, and saves a version on this release that says it came from that.
fn closing_with_version(status: Str, closed_by: Int, release_id: Int) -> sql.Statement {
  """
    with closed as (update amendment set status = {status}, closed_by = {closed_by})
    insert into list_version (list_id, version, release_id, codes, reviewer_id, amendment_id)
    values (1, 2, {release_id}, array['FX'], 4, 1)
    """
}

test "the database refuses an approved amendment without its version, and the reverse" {
  with_server(() => {
    team = Team()
    _ = team.propose(team.publish_fractures(), new_rules)
    third = team.load("2028", second_outline)
    expect objection("update amendment set status = 'approved', closed_by = 4")
      .contains("approved_amendment_has_version")
    expect objection(closing_with_version("withdrawn", 3, 2)).contains("version_is_its_amendment")
    expect objection(closing_with_version("approved", 4, third))
      .contains("version_is_its_amendment")
    expect objection(closing_with_version("approved", 4, 2)) == "none"
  })
}

// An amendment of list 1 that would empty it. It's closed by the reviewer, unless it's open.
fn plain_amendment(version: Int, release_id: Int, status: Str) -> sql.Statement {
  """
    insert into amendment (list_id, version, release_id, definition, reason, author_id, status, closed_by, note)
    values (1, {version}, {release_id}, '\{"rules":[]}', 'A reason', 3, {status},
      case when {status} <> 'open' then 4 end, case when {status} = 'rejected' then 'No' end)
    """
}

test "the database refuses an amendment that's already approved" {
  with_server(() => {
    team = Team()
    list = team.publish("Fractures", team.load("2026", "FX; HIP FX"), "+FX*")
    expect accept(team.reviewer, list, 1, team.load("2027", "FX; HIP FX")).int_at("version") == 2
    expect objection(plain_amendment(1, 2, "approved")).contains("amendment_begins_open")
    expect team.author.get("{list}/versions/2").json_at("rules") == rules_json("+FX*")
    expect team.approved_codes(list) == "FX HIP"
  })
}

// Each way to add, edit, remove or replace a row that a version's rules or terms come from.
fn plain_writes() -> List<sql.Statement> {
  var writes: List<sql.Statement> = [
    "update code_list set definition = '\{\"rules\":[]}'",
    "update amendment set definition = '\{\"rules\":[]}'",
    "update list_version set amendment_id = null, codes = array['FX']",
    "update term set name = 'Another'",
    "delete from amendment",
    """
      with gone as (delete from code_list returning *)
      insert into code_list select id, name, drafted_on, '\{"rules":[]}', revision, author_id from gone
      """,
    """
      with gone as (delete from amendment returning *)
      insert into amendment
      select id, list_id, version, release_id, '\{"rules":[]}', reason, author_id, status, closed_by from gone
      """,
    """
      with gone as (delete from list_version returning *)
      insert into list_version (list_id, version, release_id, codes, reviewer_id)
      select list_id, version, release_id, array['FX'], reviewer_id from gone
      """,
  ]
  for status in ["open", "approved", "rejected", "withdrawn"] {
    for version in 1..=4 {
      writes.push(plain_amendment(version, version + 1, status))
      writes.push("update amendment set status = 'approved', closed_by = 4 where status = 'open'")
      writes.push("update amendment set status = 'withdrawn', closed_by = 3 where status = 'open'")
    }
  }

  writes
}

test "no plain write changes the rules or terms of a version, however it was approved" {
  with_server(() => {
    team = Team()
    list = team.publish_fractures()
    expect ["2028", "2029", "2030"].map(label => team.load(label, second_outline)) == [3, 4, 5]
    expect accept(team.reviewer, list, 1, 2).status() == 201
    expect team.approve_amendment(team.propose(list, new_rules, 2, 3)).status() == 201
    expect accept(team.reviewer, list, 3, 4).status() == 201

    paths = ["approved", "versions/1", "versions/2", "versions/3", "versions/4"]
    before = paths.map(path => team.author.get("{list}/{path}").body)
    for statement in plain_writes() {
      _ = objection(statement)
      expect paths.map(path => team.author.get("{list}/{path}").body) == before
    }
  })
}

// Version 2 was accepted, and version 3 came from amendment 1. Amendment 2 has no version.
test "on an earlier build's tables, only an amendment that made a version gives it rules" {
  inserts: [Sql] = [
    "insert into account (name, role) values ('Tess', 'terminologist'), ('Ann', 'author'), ('Rob', 'reviewer')",
    "insert into vocabulary (name) values ('Old')",
    """
      with added as (
        insert into release (vocabulary_id, label, term_count)
        select 1, label, 2 from generate_series(1, 3) label returning id)
      insert into term select id, 0, 'FX', 'A term', array[]::text[] from added
      union all select id, 1, 'HIP', 'A term', array['FX'] from added
      """,
    """
      insert into code_list (name, drafted_on, definition, author_id)
      values ('All', 1, '\{"rules":[\{"action":"include","scope":"branch","code":"FX"}]}', 3)
      """,
    """
      insert into list_version (list_id, version, release_id, codes, reviewer_id)
      values (1, 1, 1, array['FX', 'HIP'], 4), (1, 2, 2, array['FX', 'HIP'], 4)
      """,
    """
      insert into amendment (list_id, version, release_id, definition, reason, author_id)
      values (1, 2, 3, '\{"rules":[\{"action":"include","scope":"term","code":"HIP"}]}', 'A reason', 3)
      """,
    """
      with closed as (update amendment set status = 'approved', closed_by = 4)
      insert into list_version (list_id, version, release_id, codes, reviewer_id, amendment_id)
      values (1, 3, 3, array['HIP'], 4, 1)
      """,
    """
      insert into amendment (list_id, version, release_id, definition, reason, author_id, status, closed_by)
      values (1, 1, 2, '\{"rules":[]}', 'A reason', 3, 'approved', 4)
      """,
  ]
  test_db.run(main, database.Migrations.steps[..29], inserts: inserts, () => {
    expect objection(plain_amendment(3, 3, "approved")).contains("amendment_begins_open")
    versions = [1, 2, 3].map(version => admin().get("/lists/1/versions/{version}"))
    expect versions.map(reply => codes_at(reply, "terms")) == ["FX HIP", "FX HIP", "HIP"]
    expect versions.map(reply => reply.json_at("rules"))
      == ["+FX*", "+FX*", "+HIP"].map(text => rules_json(text))
    expect codes_at(admin().get("/amendments/1"), "leaving") == "FX"
  })
}

test "a list that a build without amendments took to version 2 reads as it did, and can be amended" {
  inserts: [Sql] = [
    "insert into account (name, role) values ('Ann', 'author'), ('Rob', 'reviewer')",
    "insert into vocabulary (name) values ('Old')",
    """
      with added as (
        insert into release (vocabulary_id, label, term_count)
        select 1, size, size from generate_series(1, 3) size returning id)
      insert into term
      select id, place, 't' || place, 'A term', array_remove(array['t0'], 't' || place)
      from added, generate_series(0, id - 1) place
      """,
    """
      insert into code_list (name, drafted_on, definition, author_id)
      values ('All', 1, '\{"rules":[\{"action":"include","scope":"branch","code":"t0"}]}', 2)
      """,
    """
      insert into list_version (list_id, version, release_id, codes, reviewer_id)
      values (1, 1, 1, array['t0'], 3), (1, 2, 2, array['t0', 't1'], 3)
      """,
  ]
  test_db.run(main, database.Migrations.steps[..21], inserts: inserts, () => {
    (team, list) = (Team(), "/lists/1")
    versions = [1, 2].map(version => team.author.get("{list}/versions/{version}"))
    expect versions.map(reply => codes_at(reply, "terms")) == ["t0", "t0 t1"]
    expect versions.all(
      reply => reply.json_at("rules") == rules_json("+t0*") and not reply.contains("amendment_id")
    )
    expect codes_at(team.author.get("{list}/differences/3"), "entering") == "t2"
    expect team.author.get("/releases/3/impact").json_at("items.0")
      == `{"list_id":1,"name":"All","version":2,"entering_count":1,"leaving_count":0,"idle_rule_count":0}`
    expect team.statuses(list) == ""

    expect team.approve_amendment(team.propose(list, "+t0* -t1", 2, 3)).int_at("version") == 3
    expect team.approved_codes(list) == "t0 t2"
    for at, before in versions {
      expect team.author.get("{list}/versions/{at + 1}").body == before.body
    }
  })
}

// ## Any history
// The proofs stop at the database and the routes, so this checks whole histories against a model.

// A step names a list or a release by its position, counting round again if there are too few.
type Step =
  | load(DrawnRelease)
  | edit_draft(list: u8, release: u8, definition: [DrawnRule; 3])
  | approve(list: u8)
  | accept(list: u8, release: u8)
  | propose(list: u8, release: u8, kept: u8, added: [DrawnRule; 2])
  | decide(amendment: u8, decision: Decision)

type Decision = approve | reject | withdraw

type Steps = List<Step> where it.size <= 10

// Ids count from 1, and the model's positions from 0.
data ModelVersion { release: Int, rules: List<Rule> }

data ModelList {
  rules: List<Rule>,
  drafted_on: Int,
  revision: Int = 1,
  versions: List<ModelVersion> = [],
}

// `shown` is the report as it was first read.
data ModelAmendment { list: Int, next: ModelVersion, shown: Text, status: Text = "open" }

type Model {
  team: Team,
  releases: List<List<Entry>> = [],
  lists: List<ModelList> = [],
  amendments: List<ModelAmendment> = [],
}

fn Model.load(edit self, drawn: DrawnRelease) {
  label = "{@releases.size}"
  entries = drawn.entries().map(entry => Entry { ..entry, name: "{entry.name} of {label}" })
  body = json.object().put("label", label).put("terms", entries).finish()
  id = @team.terminologist.post("/vocabularies/1/releases", body).int_at("id")
  expect @team.author.get("/releases/{id}/terms").json_at("items")
    == json.encode(entries.map(entry => Entry { ..entry, parents: entry.parents.sorted() }))
  @releases.push(entries)
}

// Leaves out the rules whose codes the release lacks, since a draft can't have those.
fn Model.rules_for(self, release: Int, drawn: [DrawnRule]) -> List<Rule> {
  drawn
    .map(each => each.rule())
    .filter(rule => @releases[release].any(entry => entry.code == rule.code))
}

fn draft_fields(list: Int, release: Int, definition: [Rule]) -> json.Writer {
  json.object().put("name", "List {list}").put("release_id", release + 1).put("rules", definition)
}

fn Model.draft(edit self, drawn: [DrawnRule]) {
  definition = @rules_for(0, drawn)
  expect @team.author.post("/lists", draft_fields(@lists.size, 0, definition).finish()).status()
    == 201
  @lists.push(ModelList { rules: definition, drafted_on: 0 })
}

fn Model.take_step(edit self, step: Step) {
  match step {
    :load(drawn) => @load(drawn)
    :edit_draft(which, onto, drawn) => {
      (at, release) = (Int(which) % @lists.size, Int(onto) % @releases.size)
      definition = @rules_for(release, drawn)
      edit list = @lists[at]
      body = draft_fields(at, release, definition).put("revision", list.revision).finish()
      is_allowed = list.versions.is_empty()
      expect @team.author.put("/lists/{at + 1}", body).status()
        == if is_allowed { 200 } else { 409 }
      if is_allowed {
        list = ModelList { rules: definition, drafted_on: release, revision: list.revision + 1 }
      }
    }
    :approve(which) => {
      at = Int(which) % @lists.size
      edit list = @lists[at]
      is_allowed = list.versions.is_empty()
      expect @team.approve("/lists/{at + 1}", list.revision).status()
        == if is_allowed { 201 } else { 409 }
      if is_allowed {
        list.versions.push(ModelVersion { release: list.drafted_on, rules: list.rules })
      }
    }
    :accept(which, onto) => {
      (at, release) = (Int(which) % @lists.size, Int(onto) % @releases.size)
      next = @next_version(at, release)
      expect accept(@team.reviewer, "/lists/{at + 1}", @lists[at].versions.size, release + 1)
          .status()
        == if next is none { 409 } else { 201 }
      if next is some(version) { @lists[at].versions.push(version) }
    }
    :propose(which, onto, kept, added) =>
      @propose(Int(which) % @lists.size, Int(onto) % @releases.size, Int(kept) % 4, added)
    :decide(which, decision) => @decide(Int(which) % @amendments.size, decision)
  }
}

// The version that accepting this release would give, if that's allowed.
fn Model.next_version(self, list: Int, release: Int) -> ModelVersion? {
  current = try @lists[list].versions.last()
  is_held = @amendments.any(each => each.list == list and each.status == "open")
  if is_held or release <= current.release { return none }
  ModelVersion { release, rules: current.rules }
}

// Keeps some of the rules in force, even if their terms are retired, and adds others.
fn Model.propose(edit self, list: Int, release: Int, kept: Int, added: [DrawnRule]) {
  (path, versions) = ("/lists/{list + 1}/amendments", copy @lists[list].versions)
  unamended = @next_version(list, release) else {
    expect @team.author.post(path, proposal(versions.size, release + 1, [])).status() == 409
    return
  }

  next = ModelVersion {
    release,
    rules: unamended.rules.last_items(kept) + @rules_for(release, added),
  }

  id = @team.author.post(path, proposal(versions.size, release + 1, next.rules)).int_at("id")
  expect id == @amendments.size + 1
  @amendments.push(ModelAmendment { list, next, shown: @team.report_of("/amendments/{id}") })

  (report, current) = (@team.reviewer.get("/amendments/{id}"), versions[versions.size - 1])
  expect codes_at(report, "entering") == @only_in(next, current).join(" ")
  expect codes_at(report, "leaving") == @only_in(current, next).join(" ")
  expect report.json_at("idle_rules") == json.encode(@idle_rules(next))
}

fn Model.decide(edit self, at: Int, decision: Decision) {
  path = "/amendments/{at + 1}"
  (reply, expected, status) = match decision {
    :approve => (@team.approve_amendment(path), 201, "approved")
    :reject => (@team.reject(path), 200, "rejected")
    :withdraw => (@team.withdraw(path), 200, "withdrawn")
  }

  edit amendment = @amendments[at]
  if amendment.status != "open" {
    expect refusal(reply) == "409 not_open"
    return
  }

  expect reply.status() == expected
  amendment.status = status
  if decision == :approve { @lists[amendment.list].versions.push(amendment.next) }
}

fn Model.terms(self, version: ModelVersion) -> List<Member> {
  codes = samples.model_expand(@releases[version.release], version.rules)
  @releases[version.release]
    .filter(entry => codes.has(entry.code))
    .map(entry => Member { code: entry.code, name: entry.name })
}

// The codes that one version has and another doesn't.
fn Model.only_in(self, version: ModelVersion, other: ModelVersion) -> List<Text> {
  shared = samples.model_expand(@releases[other.release], other.rules)
  samples.model_expand(@releases[version.release], version.rules)
    .filter(code => not shared.has(code))
}

fn Model.idle_rules(self, version: ModelVersion) -> List<Rule> {
  version.rules.filter(rule => @releases[version.release].all(entry => entry.code != rule.code))
}

fn Model.expect_same_lists(self) {
  (client, newest) = (@team.reviewer, @releases.size - 1)
  for at, amendment in @amendments {
    expect @team.report_of("/amendments/{at + 1}") == amendment.shown
  }

  var expected_impacts = List<Text>()
  for at, list in @lists {
    path = "/lists/{at + 1}"
    expect client.get("{path}/draft").json_at("terms")
      == json.encode(@terms(ModelVersion { release: list.drafted_on, rules: list.rules }))
    expect @team.statuses(path)
      == @amendments.filter(each => each.list == at).map(each => each.status).join(" ")
    for index, version in list.versions {
      (reply, terms) = (client.get("{path}/versions/{index + 1}"), @terms(version))
      expect reply.json_at("terms") == json.encode(terms)
        and reply.int_at("term_count") == terms.size
      expect reply.json_at("rules") == json.encode(version.rules)
    }

    current = list.versions.last() else continue
    expect client.get("{path}/approved").json_at("terms") == json.encode(@terms(current))
    if current.release == newest { continue }

    next = ModelVersion { release: newest, rules: current.rules }
    (entering, leaving) = (@only_in(next, current), @only_in(current, next))
    report = client.get("{path}/differences/{newest + 1}")
    expect codes_at(report, "entering") == entering.join(" ")
    expect codes_at(report, "leaving") == leaving.join(" ")
    expect report.json_at("links") == json.encode(
      samples.model_links(@releases[current.release], @releases[newest], current.rules)
    )
    expect report.json_at("idle_rules") == json.encode(@idle_rules(next))
    expected_impacts.push("List {at} +{entering.size} -{leaving.size}")
  }

  expect impacts(client.get("/releases/{newest + 1}/impact")) == expected_impacts
}

test "lists, versions, reports and impacts agree with the model after every step" (
  releases: [DrawnRelease; 3],
  definitions: [[DrawnRule; 3]; 2],
  added: [DrawnRule; 2],
  decision: Decision,
  steps: Steps,
) {
  set_time_limit(120s)
  with_server(() => {
    var model = Model { team: Team() }
    for drawn in releases { model.load(drawn) }
    for drawn in definitions { model.draft(drawn) }

    // Few drawn steps are allowed, so each history begins with a version and an amendment to it.
    model.take_step(:approve(0))
    model.take_step(:propose(0, 1, 2, added))
    model.take_step(:decide(0, decision))
    model.expect_same_lists()
    for step in steps {
      model.take_step(step)
      model.expect_same_lists()
    }
  })
}

// ## Roles

fn every_row() -> List<List<Text?>> {
  test_db.rows("""
    select account::text from account union all select vocabulary::text from vocabulary
    union all select release::text from release union all select code_list::text from code_list
    union all select list_version::text from list_version union all select amendment::text from amendment
    order by 1
    """)
}

test "each write takes one role, and a stranger can do nothing" {
  with_server(() => {
    team = Team()
    first = team.load("2026", "a")
    (approved, later) = (team.publish("Approved", first, "+a*"), team.load("2027", "a; b a"))
    (edited, reviewed) = (team.draft("Edited", first, "+a"), team.draft("Reviewed", first, "+a"))
    clients = Role.all.map(role => (role, add_account(role)))
    (amended, amendment) = (team.publish("Amended", first, "+a*"), proposal(1, later, []))

    writes: List<(Role, Str, Text, Text)> = [
      (:admin, "POST", "/accounts", `{"name":"Ann","role":"reviewer"}`),
      (:admin, "POST", "/accounts/2/token", ""),
      (:terminologist, "POST", "/vocabularies", `{"name":"Other"}`),
      (:terminologist, "POST", "/vocabularies/1/releases", release_body("2028", "a")),
      (:author, "POST", "/lists", list_fields("New", first, "+a").finish()),
      (:author, "PUT", edited, edit_body(1, "Edited", first, "+a*")),
      (:author, "DELETE", edited, ""),
      (:reviewer, "POST", "{reviewed}/approve", `{"revision":1}`),
      (:reviewer, "POST", "{approved}/accept", "\{\"version\":1,\"release_id\":{later}}"),
      (:author, "POST", "{amended}/amendments", amendment),
      (:author, "POST", "/amendments/1/withdraw", `{}`),
      (:author, "POST", "{amended}/amendments", amendment),
      (:reviewer, "POST", "/amendments/2/reject", `{"note":"No"}`),
      (:author, "POST", "{amended}/amendments", amendment),
      (:reviewer, "POST", "/amendments/3/approve", `{}`),
    ]

    for (needed, method, path, body) in writes {
      before = every_row()
      expect anonymous().call(method, path, body).status() == 401
      for (role, client) in clients {
        if role != needed { expect client.call(method, path, body).status() == 403 }
      }

      expect every_row() == before
      expect clients[Int(needed)].1.call(method, path, body).status() < 300
      expect every_row() != before
    }

    for path in [
      "/vocabularies",
      "/vocabularies/1/releases",
      "/releases/{first}",
      "/releases/{first}/terms",
      "/releases/{later}/impact",
      "/lists",
      "{reviewed}/draft",
      "{reviewed}/approved",
      "{reviewed}/versions",
      "{reviewed}/versions/1",
      "{reviewed}/differences/{later}",
      "{amended}/amendments",
      "/amendments/1",
    ] {
      expect anonymous().get(path).status() == 401
      expect clients[Int(Role.reader)].1.get(path).status() == 200
    }

    expect anonymous().post("/releases/{first}/expand", rules_body("+a")).status() == 401
    expect anonymous().post("/releases/{first}/condense", `{"codes":["a"]}`).status() == 401
  })
}

// Sends a request that works to each route that takes a body, and says which writes each role may
// use. A route that's added later is refused to all of them until it's listed here.
fn set_up_roles(name: Str) -> Customer {
  [reader, terminologist, author, reviewer, other_admin] =
    Role.all.map(role => add_account(role)) else panic("a new role needs its routes listed here")
  team = Team { terminologist, author, reviewer }
  vocabulary =
    terminologist.post("/vocabularies", json.object().put("name", name).finish()).int_at("id")
  ids = ["a", "a; b a", "a; c a"].map(outline => {
    team.try_load("{name} {outline}", outline, vocabulary).int_at("id")
  })

  expect reader.post("/releases/{ids[0]}/expand", rules_body("+a*")).status() == 200
  expect reader.post("/releases/{ids[0]}/condense", `{"codes":["a"]}`).status() == 200
  expect accept(reviewer, team.publish("{name} approved", ids[0], "+a*"), 1, ids[1]).status() == 201
  draft = team.draft("{name} draft", ids[0], "+a")
  expect author.put(draft, edit_body(1, "{name} draft", ids[0], "+a* -a")).status() == 200
  amended = team.publish("{name} amended", ids[0], "+a*")
  expect team.withdraw(team.propose(amended, "+a", release: ids[1])).status() == 200
  expect team.reject(team.propose(amended, "+a", release: ids[1])).status() == 200
  expect team.approve_amendment(team.propose(amended, "+a", release: ids[1])).status() == 201
  _ = team.propose(amended, "+a*", version: 2, release: ids[2])

  writes = "POST PUT PATCH DELETE /* except /releases/:id/expand /releases/:id/condense"
  Customer {
    people: [terminologist, author, reviewer, reader, other_admin],
    refused: [
      (reader, writes),
      (terminologist, "{writes} /vocabularies /vocabularies/:id/releases"),
      (author, "{writes} /lists /lists/:id /lists/:id/amendments /amendments/:id/withdraw"),
      (
        reviewer,
        "{writes} /lists/:id/approve /lists/:id/accept /amendments/:id/approve /amendments/:id/reject",
      ),
      (other_admin, "{writes} /accounts /accounts/:id/token"),
    ],
    never_changes: [
      ([reader, terminologist, author, reviewer], "select account::text from account order by 1"),
      (
        [reader, author, reviewer, other_admin],
        "select vocabulary::text from vocabulary order by 1",
      ),
      ([reader, author, reviewer, other_admin], "select release::text from release order by 1"),
      (
        [reader, terminologist, reviewer, other_admin],
        "select code_list::text from code_list order by 1",
      ),
      (
        [reader, terminologist, author, other_admin],
        "select list_version::text from list_version order by 1",
      ),
      ([reader, terminologist, other_admin], "select amendment::text from amendment order by 1"),
    ],
  }
}

test "every route keeps to the roles, even one that's added later" {
  set_time_limit(5m)
  access_test.run(with_server, set_up_roles, [:shared("/*")], read_rows: test_db.rows)
}
