#!/usr/bin/env python3
"""Checks that every route reads only the terms that it needs from a release that's just been loaded,
whatever was loaded before and whenever Postgres last gathered its statistics.

It counts the rows that Postgres reads, which doesn't depend on the machine's speed. Postgres 14
reports those counts late, so this needs 15 or later.

    any_history.py [SEED]
"""
import itertools
import random
import sys

from service import account, call, serving, sql

TERMS = 20_000
PAGE = 100
RULES = [{"action": "include", "scope": "branch", "code": "Top"}]
rng = random.Random(int(sys.argv[1]) if len(sys.argv) > 1 else 1)

# The sizes of the releases that came before, in which None is a moment when statistics are gathered.
HISTORIES = {
    "no statistics": [TERMS],
    "statistics of an empty table": [None, TERMS],
    "one small release": [60, None],
    "many tiny releases": [2] * 30 + [None],
    "one large release": [TERMS, None],
    "statistics that are two releases old": [2_000] * 12 + [None, TERMS],
}

# Longer codes make a deeper index, which changes the plan that looks cheapest.
CODE_LENGTHS = [4, 100]


def draw_codes(length):
    """Distinct codes, in no order. Some have the characters that are special in a Postgres array."""
    stems = rng.sample(list(itertools.product(r"""09AZaz{},"'\%_""", repeat=4)), TERMS)
    return ["".join(stem).ljust(length, "x") for stem in stems]


def load(token, label, codes, size):
    """Loads a release of this size. Returns its id, and the terms of the branch Top in order."""
    names = {code: f"Term {number} of {label}" for number, code in enumerate(["Top", *codes[:size - 1]])}
    beneath = set(rng.sample(codes[:size - 1], rng.randint(0, size // 10)))
    terms = [{"code": code, "name": name, "parents": ["Top"] * (code in beneath)} for code, name in names.items()]
    release_id = call(token, "/vocabularies/1/releases", {"label": label, "terms": terms})["id"]
    return release_id, [{"code": code, "name": names[code]} for code in sorted(beneath | {"Top"})]


def rows_read_so_far(schema):
    # A connection reports its counts as it ends. The server opens another when it needs one.
    return int(sql(f"""
        do $$ begin
          loop
            perform pg_stat_clear_snapshot();
            perform pg_terminate_backend(pid) from pg_stat_activity
              where datname = current_database() and usename = current_user and pid <> pg_backend_pid();
            exit when not found;
            perform pg_sleep(0.005);
          end loop;
        end $$;
        select seq_tup_read + idx_tup_fetch from pg_stat_user_tables where relid = '{schema}.term'::regclass
        """))


def check(schema, history, code_length):
    """Returns a complaint for each request that read too much."""
    terminologist, author, reviewer = map(account, ["terminologist", "author", "reviewer"])
    call(terminologist, "/vocabularies", {"name": "Invented"})
    sql(f"alter table {schema}.term set (autovacuum_enabled = false)")
    codes = draw_codes(code_length)
    for number, size in enumerate(history):
        if size is None:
            sql(f"vacuum analyze {schema}.term")
        else:
            (old_id, old_terms), old_size = load(terminologist, f"old {number}", codes, size), size

    for name, rules in [("Old", RULES), ("Amended", [])]:
        list_id = call(author, "/lists", {"name": name, "release_id": old_id, "rules": rules})["id"]
        call(reviewer, f"/lists/{list_id}/approve", {"revision": 1})
    complaints = []
    total = rows_read_so_far(schema)

    def has_read(rows, what):
        nonlocal total
        before, total = total, rows_read_so_far(schema)
        if total - before > 2 * rows + PAGE:
            complaints.append(f"{what} read {total - before:,} terms, and needs {rows:,}")

    def needs(rows, path, body=None, token=reviewer):
        reply = call(token, path, body)
        has_read(rows, path)
        return reply

    # The database counts a new release's terms before it commits.
    new_id, new_terms = load(terminologist, "new", codes, TERMS)
    has_read(TERMS, "Loading")

    release = f"/releases/{new_id}"
    needs(TERMS, f"{release}/expand", {"rules": RULES})
    needs(TERMS, f"{release}/condense", {"codes": ["Top"]})
    needs(TERMS, f"{release}/impact")
    needs(TERMS + old_size, f"/lists/1/differences/{new_id}")
    needs(TERMS, "/lists/1/accept", {"version": 1, "release_id": new_id})
    assert needs(len(new_terms), "/lists/1/approved")["terms"] == new_terms
    assert needs(len(new_terms), "/lists/1/versions/2")["terms"] == new_terms
    assert needs(len(old_terms), "/lists/1/versions/1")["terms"] == old_terms

    proposal = {"version": 1, "release_id": new_id, "rules": RULES, "reason": "A reason"}
    needs(TERMS, "/lists/2/amendments", proposal, token=author)
    needs(TERMS + old_size, "/amendments/1")
    needs(TERMS, "/amendments/1/approve", {})
    assert needs(len(new_terms), "/lists/2/approved")["terms"] == new_terms

    needs(TERMS, "/lists", {"name": "New", "release_id": new_id, "rules": RULES}, token=author)
    needs(TERMS, "/lists/3/draft")
    needs(TERMS, "/lists/3/approve", {"revision": 1})
    assert needs(len(new_terms), "/lists/3/approved")["terms"] == new_terms

    first_page = needs(PAGE, f"{release}/terms")
    needs(PAGE, f"{release}/terms?after={first_page['next']}")
    assert [term["code"] for term in needs(1, f"{release}/terms?code=Top")["items"]] == ["Top"]
    needs(TERMS, f"{release}/terms?parent=Top")
    needs(TERMS, f"{release}/terms?name=nowhere")
    assert total >= TERMS, "Postgres isn't counting the rows that it reads"
    return complaints


failures = []
for (name, history), code_length in itertools.product(HISTORIES.items(), CODE_LENGTHS):
    with serving() as schema:
        failures += [f"After {name}, with codes of {code_length}: {complaint}"
                     for complaint in check(schema, history, code_length)]

sys.exit("\n".join(failures) or None)
