#!/usr/bin/env python3
"""Sends the built server more large requests at once than its memory could hold: a crowd for
each route that works on a whole release or list, and then one with some of each. All have to succeed.

The releases and the memory are both a twentieth of a large vendor's.
"""
import collections
import http.client
import itertools
import sys
from concurrent.futures import ThreadPoolExecutor

from service import PORT, account, call, encode, serving

SIZE = 50_000
TERMS = encode([
    {"code": f"C{number}", "name": f"Invented clinical finding number {number}",
     "parents": [f"C{number // 5}"] * (number > 0)}
    for number in range(SIZE)])
FEW, ALL = ([{"action": "include", "scope": "branch", "code": code}] for code in ["C100", "C0"])
names = map(str, itertools.count())
background = ThreadPoolExecutor(100)


# Each of these returns a request that hasn't been sent, as its token, its path and any body.

def load(vocabulary=None):
    vocabulary = vocabulary or call(terminologist, "/vocabularies", {"name": next(names)})["id"]
    return terminologist, f"/vocabularies/{vocabulary}/releases", b'{"label":"%s","terms":%s}' % (next(names).encode(), TERMS)


def expand():
    return author, "/releases/1/expand", encode({"rules": FEW})


def condense():
    return author, "/releases/1/condense", encode({"codes": ["C100"]})


def draft(rules=FEW):
    return author, "/lists", encode({"name": next(names), "release_id": 1, "rules": rules})


def approve(rules=FEW):
    return reviewer, f"/lists/{call(*draft(rules))['id']}/approve", encode({"revision": 1})


def approved_list(rules=FEW):
    token, path, body = approve(rules)
    call(token, path, body)
    return path.removesuffix("/approve")


def accept():
    return reviewer, f"{approved_list()}/accept", encode({"version": 1, "release_id": 2})


def propose(rules=FEW):
    body = {"version": 1, "release_id": 2, "rules": rules, "reason": "A reason"}
    return author, f"{approved_list()}/amendments", encode(body)


def approve_amendment():
    return reviewer, f"/amendments/{call(*propose())['id']}/approve", encode({})


def show_amendment():
    return reviewer, f"/amendments/{wide_amendment}"


def show_draft():
    return reviewer, f"{short_list}/draft"


def show_differences():
    return reviewer, f"{short_list}/differences/2"


def show_impact():
    return reviewer, "/releases/2/impact?limit=2"


def show_approved():
    return author, f"{long_list}/approved"


OTHERS = [expand, condense, draft, approve, accept, propose, approve_amendment,
          show_amendment, show_draft, show_differences, show_impact, show_approved]


def status_of(token, path, body=None):
    """Replies aren't parsed, so that they don't pile up in the server while Python is busy."""
    connection = http.client.HTTPConnection("127.0.0.1", PORT, timeout=600)
    headers = {"authorization": f"Bearer {token}", "content-type": "application/json"}
    connection.request("POST" if body else "GET", path, body, headers)
    response = connection.getresponse()
    response.read()
    return response.status


def crowd(what, kinds):
    """Returns a complaint if any request is refused, when one of each of these is sent at once."""
    requests = list(background.map(lambda kind: kind(), kinds))
    statuses = background.map(lambda request: status_of(*request), requests)
    refusals = collections.Counter(status for status in statuses if status >= 300)
    return [f"{what}: {count} of {len(requests)} got {status}" for status, count in refusals.items()]


with serving(STET_MEMORY="256M"):
    terminologist, author, reviewer = map(account, ["terminologist", "author", "reviewer"])
    call(*load())
    call(*load(vocabulary=1))
    short_list, long_list = approved_list(), approved_list(ALL)
    wide_amendment = call(*propose(ALL))["id"]

    complaints = crowd("load", [load] * 12)
    for kind in OTHERS:
        complaints += crowd(kind.__name__, [kind] * 40)
    complaints += crowd("every kind", [kind for kind in [load, *OTHERS] for _ in range(4)])

sys.exit("\n".join(complaints) or None)
