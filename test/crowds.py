#!/usr/bin/env python3
"""Sends the built server more large requests at once than its memory could hold.

The releases and the memory are both a tenth of a large vendor's.
"""
import collections
import itertools
import sys
from concurrent.futures import ThreadPoolExecutor

from service import account, call, encode, send, serving

SIZE = 100_000
TERMS = encode([
    {"code": f"C{number}", "name": f"Invented clinical finding number {number}",
     "parents": [f"C{number // 5}"] * (number > 0)}
    for number in range(SIZE)])
names = map(str, itertools.count())
background = ThreadPoolExecutor(100)


# Each of these returns a request that hasn't been sent, as the arguments for `send`.

def load(vocabulary=None):
    vocabulary = vocabulary or call(terminologist, "/vocabularies", {"name": next(names)})["id"]
    return terminologist, f"/vocabularies/{vocabulary}/releases", b'{"label":"%s","terms":%s}' % (next(names).encode(), TERMS)


def crowd(what, requests):
    """Returns a complaint if any of these is refused, when they're all sent at once."""
    answers = background.map(lambda request: send(*request)[0], requests)
    refusals = collections.Counter(status for status in answers if status >= 300)
    return [f"{count} of {len(requests)} {what} got {status}" for status, count in refusals.items()]


with serving(STET_MEMORY="512M"):
    terminologist = account("terminologist")
    complaints = crowd("loads", [load() for _ in range(12)])

sys.exit("\n".join(complaints) or None)
