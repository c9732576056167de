#!/usr/bin/env python3
"""Checks that the built server condenses about as quickly when branches are preferred."""
import time

from service import account, call, encode, serving

PICKS = [f"T{number}" for number in range(100_000)]


def timed(option):
    body = encode({"codes": PICKS, **option})
    began = time.monotonic()
    rules = call(author, "/releases/1/condense", body)["rules"]
    return time.monotonic() - began, rules


with serving():
    terminologist, author = map(account, ["terminologist", "author"])
    call(terminologist, "/vocabularies", {"name": "Invented"})
    terms = [{"code": f"T{number}", "name": "T", "parents": ["FX"]} for number in range(350_000)]
    call(terminologist, "/vocabularies/1/releases", {"label": "flat", "terms": [{"code": "FX", "name": "T"}, *terms]})

    # Other scripts run beside this one, so each pair is timed together and the best pair counts.
    ratios = []
    for _ in range(3):
        plain_time, plain = timed({})
        preferred_time, preferred = timed({"prefer_branches": True})
        assert sorted(rule["code"] for rule in plain) == sorted(PICKS)
        assert all((rule["action"], rule["scope"]) == ("include", "term") for rule in plain)
        assert preferred == [{**rule, "scope": "branch"} for rule in plain]
        ratios.append(preferred_time / plain_time)
    assert min(ratios) < 1.5, ratios
