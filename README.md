# Clinical Code Set Builder

An HTTP service on Postgres that keeps lists of medical terms, over vocabularies in which a term can
have several parents. It expands a definition into its terms, condenses hand-picked codes into a few
rules, and shows a reviewer what a new release would do to each list, and why. An author can amend
an approved list's rules for that release, if a reviewer approves.

## Running it
Build it with `stet build`. It needs Postgres 14 or later, and creates its own tables. On tables
from a build that didn't measure releases, its first start reads every term once.

    export ADMIN_TOKEN=$(openssl rand -hex 16)
    kit/bin/with-database tmp/main &

That serves http://127.0.0.1:8080 on a development database. For a database of your own, set
`DATABASE_URL` and run the program directly. `HOST` and `PORT` say where it listens, and `HOSTS`
lists the names that it answers to. `SQL_POOL` is how many connections it has to the database, which
is 16 by default. Loads always leave some for other writes, if there are at least 5.

Account 1, the first admin, signs in by `ADMIN_TOKEN` alone. To replace that token, change the
setting and restart every copy of the server.

A build from before amendments would give every version its draft's rules. So it won't start on a
database that this one has opened. Stop any that's still serving before the first amendment.

Large requests take turns, so that they fit in the machine's memory, or in `STET_MEMORY` if that's
set. With 4 GB and releases of a million terms, that's one load or one report at a time.
One other request about such a release can go beside the loads. With 16 GB, so can a report.

## Limits
- An approved list's rules change only with a later release. A mistake in them can't be amended
  until one is loaded.
- Admins are trusted. An admin sees each token that they hand out, and so could act as both the
  author of a list and its reviewer.
- An account has no limit of its own. Turns go in order of arrival, so one account that sends many
  requests about large releases delays everyone's work on large releases, even approvals.
- Large bodies may take a quarter of the server's memory together, which with 4 GB is about ten
  releases of a million terms. One that finds no room for 30 s gets 503, and has to be sent again.
- JSON takes two bytes for a `"` or a `\` in a code. With hundreds of thousands of long codes made of
  those, a condensed definition can be over the 128 MiB that other routes take, and then gets 413.
- A report isn't streamed. It's built in memory, and gets 507 if it doesn't fit. 4 GB is enough to
  replace a million terms with short codes. With the longest codes a reply can have 2.6 GB, and takes
  a server of 6 GB.
- Where memory may not hold both, work on large releases waits for the loads that came before it,
  even one that's still being sent. A report gets 503 if that leaves it under 15 s of its 5 minutes,
  and so does other such work. A report also gets 503 if it keeps a load waiting for 25 s. Ask again
  once the loads are done.
- A slow download of a very large report, or a crowd of reports on very long names, can get a report
  refused with 503. Such a download is cut off if loads need its room.
- Many reads at once of a million-term list delay other reads.
- A report doesn't show renamed terms.
- An unknown or empty filter is ignored, so `/releases/:id/terms?parents=FX` gives every term.
- Restoring a backup brings back its tokens, so replace them afterward.
- A condensed definition needn't be the shortest. If the picks all lie in one branch, it's no longer
  than including that branch and excluding each other term in it, unless the search reaches its limit
  of work, which takes a very deep or tangled hierarchy.

## An example
This uses curl and python3, on a new database.

    call() { curl -s "127.0.0.1:8080$2" -H "Authorization: Bearer $1" ${3:+--json "$3"}; echo; }
    field() { python3 -c "import json, sys; print(json.load(sys.stdin)['$1'])"; }
    account() {
      id=$(call "$ADMIN_TOKEN" /accounts "{\"name\": \"$1\", \"role\": \"$2\"}" | field id)
      call "$ADMIN_TOKEN" "/accounts/$id/token" '{}' | field token
    }
    tess=$(account Tess terminologist) ann=$(account Ann author) rob=$(account Rob reviewer)

    call "$tess" /vocabularies '{"name": "Invented"}'
    call "$tess" /vocabularies/1/releases '{"label": "2026", "terms": [
      {"code": "FX", "name": "Fracture"}, {"code": "LES", "name": "Bone lesion"},
      {"code": "RIB", "name": "Rib fracture", "parents": ["FX"]},
      {"code": "HIP", "name": "Hip fracture", "parents": ["FX"]}]}'

    # Three codes become one rule: include the branch FX.
    call "$ann" /releases/1/condense '{"codes": ["FX", "RIB", "HIP"]}'

    # These become the branches RIB and HIP, so a later release can offer new kinds of each.
    call "$ann" /releases/1/condense '{"codes": ["RIB", "HIP"], "prefer_branches": true}'

    call "$ann" /lists '{"name": "Fractures", "release_id": 1, "rules": [
      {"action": "include", "scope": "branch", "code": "FX"},
      {"action": "exclude", "scope": "branch", "code": "LES"}]}'
    call "$rob" /lists/1/draft
    call "$rob" /lists/1/approve '{"revision": 1}'

    call "$tess" /vocabularies/1/releases '{"label": "2027", "terms": [
      {"code": "FX", "name": "Fracture"}, {"code": "LES", "name": "Bone lesion"},
      {"code": "RIB", "name": "Rib fracture", "parents": ["FX"]},
      {"code": "HIP", "name": "Hip fracture", "parents": ["FX", "LES"]}]}'

    # HIP would leave, because of its new link to LES. It stays until Rob accepts that.
    call "$rob" /lists/1/differences/2
    call "$rob" /lists/1/accept '{"version": 1, "release_id": 2}'
    call "$ann" /lists/1/approved

    call "$tess" /vocabularies/1/releases '{"label": "2028", "terms": [
      {"code": "FX", "name": "Fracture"}, {"code": "LES", "name": "Bone lesion"},
      {"code": "RIB", "name": "Rib fracture", "parents": ["FX"]},
      {"code": "DENT", "name": "Tooth fracture", "parents": ["FX"]}]}'

    # DENT would enter, so Ann proposes a rule that keeps it out.
    call "$ann" /lists/1/amendments '{"version": 2, "release_id": 3, "reason": "Bones only", "rules": [
      {"action": "include", "scope": "branch", "code": "FX"},
      {"action": "exclude", "scope": "branch", "code": "LES"},
      {"action": "exclude", "scope": "term", "code": "DENT"}]}'
    call "$rob" /amendments/1
    call "$rob" /amendments/1/approve '{}'

## Routes
An account is a `reader`, a `terminologist`, an `author`, a `reviewer` or an `admin`. Any of them
may use a route that has no role here.

| Route | Role | What it does |
|-|-|-|
| `POST /accounts` | admin | Adds an account, from its `name` and `role` |
| `POST /accounts/:id/token` | admin | Gives it a new token, which ends its last. Account 1 gets 409, `first_admin` |
| `POST /vocabularies` | terminologist | Adds a vocabulary, from its `name` |
| `POST /vocabularies/:id/releases` | terminologist | Loads a release, from its `label` and `terms` in any order |
| `GET /vocabularies`, `/vocabularies/:id/releases`, `/releases/:id` | | Shows what's been loaded |
| `GET /releases/:id/terms` | | Finds terms by `code`, `parent` or part of a `name` |
| `POST /releases/:id/expand` | | Turns `rules` into `terms` |
| `POST /releases/:id/condense` | | Turns `codes` into `rules`, with an optional `prefer_branches` |
| `POST /lists` | author | Drafts a list, from its `name`, `release_id` and `rules` |
| `PUT /lists/:id` | author | Replaces those, given the `revision` that's being replaced |
| `DELETE /lists/:id` | author | Deletes a draft |
| `GET /lists`, `/lists/:id/draft` | | Shows the lists, or one's draft with its terms |
| `POST /lists/:id/approve` | reviewer | Approves that `revision` of the draft, as version 1 |
| `GET /lists/:id/approved` | | Shows the version in force, with its terms |
| `GET /lists/:id/versions`, `/lists/:id/versions/:version` | | Shows a list's history |
| `GET /releases/:id/impact` | | Counts the terms that would enter and leave each approved list |
| `GET /lists/:id/differences/:release_id` | | Shows each of those terms, with its `causes`, and all `links` responsible |
| `POST /lists/:id/accept` | reviewer | Accepts the report that has this `version` and `release_id` |
| `POST /lists/:id/amendments` | author | Proposes all the new `rules` for a later `release_id`, with the `version` in force and a `reason` |
| `GET /lists/:id/amendments` | | Shows a list's amendments, oldest first |
| `GET /amendments/:id` | | Shows one with its `rules`, and a report against the version that it amends |
| `POST /amendments/:id/approve` | reviewer | Makes its release and rules the next `version`, which shows its `amendment_id` |
| `POST /amendments/:id/reject` | reviewer | Closes it, with a `note` |
| `POST /amendments/:id/withdraw` | author | Closes it |

- A rule's `action` is `include` or `exclude`. Its `scope` is `term`, or `branch` for the term and
  everything beneath it. The order of rules doesn't matter, and an exclusion always wins.
- With `"prefer_branches": true`, condensing gives the same rules in the same order, but with the
  scope `branch` in place of `term`. So a term that a later release adds beneath a pick shows up in
  the list's report. A rule stays `term` only if its branch would bring in a term that wasn't picked,
  or take out one that was. The default is `false`, and any other value, even `null`, gets 400.
- A cause's `change` is `term_added`, `term_removed`, `link_added` or `link_removed`. A link has its
  `child` and `parent`, and the `action` of the branch that it leads into.
- A term's `causes` have one link for each parent that it came or went by. The report's `links` has
  every link that's responsible for any term, in the same form, in order of `child` and then `parent`.
- An amendment's `status` is `open`, and then `approved`, `rejected` or `withdrawn`, after which those
  routes get 409, `not_open`. While it's open, the list's impact rows have its `amendment_id`, and
  other proposals and acceptances get 409, `amendment_open`. A reason or a note has 1 to 2,000
  characters.
- An amendment's report has `rules_added` and `rules_removed`, in order of `code`, `action` and
  `scope`, and the new rules' `idle_rules`. `entering` and `leaving` have the terms that approving
  would move. `kept_in` and `kept_out` have those that only the release alone would move.
- A term that the release alone would move the same way has the usual `causes`, and `links` is for
  just those terms. Any other has a `rule_added` if only the new rules include it or only they
  exclude it, and then a `rule_removed` if only the old do. Each gives the first rule that does so.
- A reply with `items` is a page of up to 100. Pass its `next` as `after` for the following one.
- A refusal has an `error`, and may have a `code` and the `terms` at fault. A write that's repeated
  with the same `Idempotency-Key` header is done once, except that a token is always replaced.

## What's proved, and what's only tested
The proofs below hold for every hierarchy and definition. They're about the calculations, and don't
say that one finishes in the time and memory that it has. That the routes give them the right release
and rules, and save or send their answers, is only tested.

Proved of releases and definitions:
- Building a release's hierarchy keeps exactly the terms, names and links that were loaded. If it's
  refused for a repeated code or a missing parent, it really has one.
- Expanding gives just the terms that some rule includes and no rule excludes, once each, in order
  of code and with their names. Approving or accepting works out the same codes, once each.
- A term with any path to an excluded branch stays out, whatever its other parents are.
- A condensed definition expands to exactly the picked codes on the release that it was made for,
  whether or not branches are preferred. Condensing refuses the codes only if one isn't in that
  release. Nothing is proved about how few rules it gives, or which branches it chooses.
- Preferring branches gives the same actions and codes in the same order. Each rule is then for a
  branch, unless that would bring in a term that wasn't picked, or take out one that was.

Proved of the report on a new release:
- It has every term that enters or leaves, and no other, once each and in order of code. Terms are
  compared by code, so one that's only renamed isn't there.
- Each term has at least one cause, and each cause points the right way. A term enters by being new,
  gaining an included branch or losing an excluded one, and leaves by the reverse.
- `links` has every link that's responsible for one of those terms, and no other, once each and in
  order of child and then parent. A link is responsible if all of these hold:
  - Only one of the two releases has it.
  - In that release, it's the first changed link on a path from the term up to a rule's branch. A
    second changed link further up that path doesn't count, even if the term needed both to move.
  - If that rule includes, nothing includes the term in the other release. If it excludes, nothing
    excludes the term there.
- A term's own `causes` say if it's new or retired, and have a responsible link for each parent that
  it came or went by. They may leave out other links above that parent, which are in `links`.
- An impact's counts of terms that enter and leave are the same as in that list's report, provided
  that the database gives back the codes that were approved.

Proved of an amendment's report:
- `entering` and `leaving` have just the terms that approving it would add and remove. `kept_in` and
  `kept_out` have just the other terms that the release alone would move. Each term is given once,
  in order of code.
- A term that the release alone would move the same way has `causes` as above, under the old rules.
  `links` has just the links that are responsible for those terms.
- Any other term is put down to the rules. It's given a new rule if only the new rules include it or
  only they exclude it, and then an old rule if only the old do. Of several rules that would do, it's
  given the first in order of code, action and scope.
- `rules_added` and `rules_removed` have just the rules that one side lacks, once each and in order.

Proved of every route, including a later one that writes through the functions now in src/access.stet:
- Each but `/healthz` needs a signed-in caller. Telling who that is, and their role, is only tested.
- A version is saved only after its list is locked, and its draft or latest version is checked.
- A draft, an amendment or a release is written only after a lock is taken.
- The function that closes an amendment is called only after that amendment is checked.

Those locks and checks are proved to be in the same transaction as the write. It's only tested that
they're the right ones, that each lock comes before its check, and that a check refuses what it should.

These are checked at run time, and tested:
- The database commits a release only with as many terms as it says it has. After that it refuses to
  edit the release, or to add, edit or remove a term.
- It refuses to edit or remove an approved list's rules and versions, or to change an account's role.
- It refuses to give account 1 a stored token.
- It refuses a version that has no reviewer, a first version that isn't on its draft's release, and
  any other that isn't on a later release of the same vocabulary.
- It refuses a second open amendment to a list, and a version of a list that has one open.
- It refuses to add an amendment that isn't open, to edit or remove one, or to close one twice or as
  the wrong role. It commits an approval only with its version, on the amendment's release.
- Expanding a release, or reading a version, fails with 500 if any of its terms is missing.

No proof sees what a SQL statement does, so the rest is only tested:
- That a release comes back from the database as it was stored. Generated histories of loads, edits,
  approvals, acceptances and amendments are run through the routes, and compared with a model after
  every step.
- That each version keeps its own rules, even if plain SQL inserts, updates or deletes rows. That an
  amendment's report stays the same, and that lists from earlier builds read as they were approved.
- That a release is refused for a cycle only if it has one, and which rules a report calls idle.
- That a report's time and memory go by the size of its releases, even if many terms are beneath
  the same many changed links or rules.
- That a condensed definition is never longer than the list, or than one branch that has every pick
  less its other terms, in any order of loading. That none of its rules could be dropped, and that
  without `prefer_branches`, none of its included branches could be a `term` rule.
- That it's the shortest on small trees, and as short as an author's own in some usual cases of one
  branch less a few kinds.
- That branches are preferred only on request, and that this takes about as long as condensing without.
- That a version gives the terms that were approved, in order of code, with its own release's names.
- That a version is as quick to read on a release that's just been loaded as on an old one. No route
  reads many more of the newest release's terms than it needs, even if Postgres's statistics are
  missing or old, though a search by `name` or `parent` may read its whole release. Work on a small
  earlier release may read the newer ones too, until those statistics are gathered again. These tests
  need psql and Postgres 15 or later.
- That each write takes its one role. The test finds the routes itself, so it tries new ones too.
- That only an account's newest token signs in, after any replacements and changes of `ADMIN_TOKEN`,
  also on tables in which an earlier build gave account 1 a token.
- That a write is refused if its token is replaced while it's being sent or waiting its turn.
- Races between loads, authors and reviewers, also on two copies of the server, and crashes while
  loading or accepting a release, or approving an amendment.
- That no write waits for an unrelated one or is redone because of it, that a crowd of loads keeps
  nobody else waiting, and that a vocabulary's releases stay in the order that was seen.
- That a crowd of large requests all succeed, on a server whose memory holds only a few of them.
  Their turns go by an estimate of that memory, which is too low for very long names or definitions.
- That no report makes a load fail, whether it's large by its terms, names, links or rules, or is one
  of a crowd. That a report which is asked for during loads is given, and that small work goes on.

`slow/largest.sh` runs releases of a million terms. On four cores, one loads in about 20 s, and the
other requests take 2 to 12 s, since each reads the releases that it needs. Condensing half a million
scattered picks takes 10 to 20 s.

`slow/largest_reports.sh` replaces every term, so that a report has 4 million `links`. That takes
about 10 s, and 2.1 GB if the codes are short. It also has an amendment replace 2 million rules, whose
report takes 10 to 15 s.

`slow/loads_and_reports.sh` sends eight loads of a million terms to a server of 4 GB, beside each kind
of large report. One that's asked for just after those loads is given in about two minutes.

`slow/busy_day.sh` times large loads beside approvals, acceptances and small loads. They take about
as long as they do alone.

Reading an approved list takes time by the list's size and not the release's: about 0.1 s for 30,000
terms, and 3 s for a million. `slow/release_day.sh` reads lists straight after releases are accepted,
with real idle time between the loads.
