#!/usr/bin/env python3
"""Has large loads and large reports meet on the built server, whose memory can't hold them all.

    loads_and_reports.py [largest | stalls]

The largest has releases of a million terms on 4 GB. Otherwise both are a sixteenth of that.
"""
import contextlib
import hashlib
import http.client
import itertools
import random
import subprocess
import sys
import threading
import time
from concurrent.futures import ThreadPoolExecutor, wait

from service import DATABASE_URL, PORT, account, call, encode, serving

SCALE = 1 if sys.argv[1:] == ["largest"] else 16
rng = random.Random(1)
names = map(str, itertools.count())
background = ThreadPoolExecutor(400)


def branch(code):
    return [{"action": "include", "scope": "branch", "code": code}]


def findings(letter):
    """A tree in which each term has eight children, and every other term is also under the root."""
    def code(number):
        return f"{letter}{number}" if number else "ROOT"

    return [{"code": "ROOT", "name": "Root"}] + [
        {"code": code(number), "name": f"Invented clinical finding number {number} of the left side",
         "parents": [code(number // 8)] + ["ROOT"] * (number >= 9 and number % 2)}
        for number in range(1, 1_000_000 // SCALE)]


def fetch(token, path, body=None, after=0, headers={}):
    """Returns the status, and a hash of the reply, which may be too large to parse."""
    time.sleep(after)
    connection = http.client.HTTPConnection("127.0.0.1", PORT, timeout=600)
    headers = {"authorization": f"Bearer {token}", "content-type": "application/json", **headers}
    connection.request("POST" if body else "GET", path, body, headers)
    response, digest = connection.getresponse(), hashlib.sha256()
    while chunk := response.read(1 << 20):
        digest.update(chunk)
    return response.status, digest.hexdigest()


def add_vocabulary():
    """Returns the path of its releases."""
    return f"/vocabularies/{call(terminologist, '/vocabularies', {'name': next(names)})['id']}/releases"


def publish(earlier, later, rules):
    """Loads both releases, and approves a list on the earlier. Returns its path and the later's id."""
    vocabulary = add_vocabulary()
    first, second = (call(terminologist, vocabulary, {"label": next(names), "terms": terms})["id"]
                     for terms in [earlier, later])
    path = f"/lists/{call(author, '/lists', {'name': next(names), 'release_id': first, 'rules': rules})['id']}"
    call(reviewer, f"{path}/approve", {"revision": 1})
    return path, second


def differences(earlier, later, rules):
    """Returns the path of the report on a new list."""
    return "%s/differences/%d" % publish(earlier, later, rules)


@contextlib.contextmanager
def loading(count, after=0):
    """Sends the large release to this many vocabularies at once. They all have to load."""
    vocabularies = [add_vocabulary() for _ in range(count)]
    loads = [background.submit(fetch, terminologist, path, LOAD, after) for path in vocabularies]
    yield
    statuses = [load.result()[0] for load in loads]
    assert statuses == [201] * count, f"the loads got {statuses}"


def small_work():
    """None of this may wait for loads or large reports. The time is only checked at full size."""
    began = time.monotonic()
    one = [{"code": "ONE", "name": "One"}]
    path, later = publish(one, one, branch("ONE"))
    assert call(author, f"{path}/approved")["terms"] == one
    assert call(reviewer, f"{path}/differences/{later}")["entering"] == []
    assert SCALE > 1 or time.monotonic() - began < 5


def one_term_of_a_large_release():
    """Memory holds this beside the loads, so it needn't wait as the report does."""
    began = time.monotonic()
    rules = [{"action": "include", "scope": "term", "code": "C1"}]
    added = call(author, "/lists", {"name": next(names), "release_id": 1, "rules": rules})
    call(reviewer, f"/lists/{added['id']}/approve", {"revision": 1})
    assert call(author, f"/lists/{added['id']}/approved")["term_count"] == 1
    assert SCALE > 1 or time.monotonic() - began < 15


def loads_first(report, alone):
    with loading(8):
        answer = background.submit(fetch, reviewer, report, after=2 / SCALE)
        time.sleep(4 / SCALE)
        small_work()
        one_term_of_a_large_release()
    assert answer.result() == alone, f"the report got {answer.result()[0]}"


def report_first(report, alone):
    with loading(8, after=2 / SCALE):
        answer = fetch(reviewer, report)
    assert (fetch(reviewer, report) if answer[0] == 503 else answer) == alone


# Each of these makes a report large in another way, and returns its path.

def term(code, parents=(), name="A term"):
    return {"code": code, "name": name, "parents": list(parents)}


def long_names():
    terms = [term(f"T{number}", name="n" * 4000) for number in range(30_000 // SCALE)]
    return differences(terms, terms, branch("T0"))


def few_terms_with_many_links():
    tops = [f"P{number:049}" for number in range(100)]
    earlier, later = ([*map(term, tops), *(term(f"{letter}{number:049}", tops) for number in range(4_000 // SCALE))]
                      for letter in "CD")
    return differences(earlier, later, [rule for top in tops for rule in branch(top)])


def many_old_rules():
    return differences([term("A")], [term("B")], branch("A") * (2_000_000 // SCALE))


def many_new_rules():
    path, later = publish([term("A")], [term("A")], [])
    proposal = {"version": 1, "release_id": later, "rules": branch("A") * (2_000_000 // SCALE), "reason": "Long"}
    return f"/amendments/{call(author, f'{path}/amendments', proposal)['id']}"


def small_but_replaced():
    return differences(findings("C")[:5_000], findings("D")[:5_000], branch("ROOT"))


def no_load_fails(report, count):
    """Loads arrive before a crowd of these reports, and at drawn moments while it's under way."""
    began = time.monotonic()
    expected = fetch(reviewer, report)
    seconds = time.monotonic() - began
    assert expected[0] == 200

    with loading(2), loading(3, after=rng.uniform(0, seconds)), loading(3, after=rng.uniform(0, 3 * seconds)):
        answers = list(background.map(lambda _: fetch(reviewer, report), range(count)))
    assert expected in answers and all(answer == expected or answer[0] == 503 for answer in answers), \
        f"the reports got {[status for status, _ in answers]}"


@contextlib.contextmanager
def stalled_upload(token, status, states_size=True):
    """Sends the start of a large release, and the rest once the block has ended."""
    may_go_on = threading.Event()

    def pieces():
        yield LOAD[:1000]
        may_go_on.wait(120)
        yield LOAD[1000:]

    headers = {"content-length": str(len(LOAD))} if states_size else {}
    answer = background.submit(fetch, token, add_vocabulary(), pieces(), headers=headers)
    time.sleep(1)
    try:
        yield
    finally:
        may_go_on.set()
    assert answer.result()[0] == status


def only_a_load_holds_up_a_report(report, alone):
    for states_size in [True, False]:
        with stalled_upload(terminologist, 201, states_size):
            answer = background.submit(fetch, reviewer, report)
            assert not wait([answer], timeout=2).done
            small_work()
            one_term_of_a_large_release()
        assert answer.result() == alone

    with stalled_upload(author, 403):
        assert fetch(reviewer, report) == alone


def a_stalled_report_gives_way(report, alone, schema):
    """The report can't read its terms while their table is locked."""
    with subprocess.Popen(["psql", "-XqAt", "-d", DATABASE_URL], stdin=subprocess.PIPE, text=True) as psql:
        print(f"begin; lock table {schema}.term;", file=psql.stdin, flush=True)
        time.sleep(1)
        with loading(1, after=1):
            status, _ = fetch(reviewer, report)
            psql.stdin.close()
    assert status == 503 and fetch(reviewer, report) == alone


LOAD = encode({"label": "A", "terms": findings("C")})

with serving(STET_MEMORY=f"{4096 // SCALE}M") as schema:
    terminologist, author, reviewer = map(account, ["terminologist", "author", "reviewer"])
    replaced = differences(findings("C"), findings("D"), branch("ROOT"))
    alone = fetch(reviewer, replaced)
    assert alone[0] == 200
    if sys.argv[1:] == ["stalls"]:
        only_a_load_holds_up_a_report(replaced, alone)
        a_stalled_report_gives_way(replaced, alone, schema)
    else:
        loads_first(replaced, alone)
        report_first(replaced, alone)

        no_load_fails(replaced, 3)
        for kind in [long_names, few_terms_with_many_links, many_old_rules, many_new_rules]:
            no_load_fails(kind(), 16)
        no_load_fails(small_but_replaced(), 200)
