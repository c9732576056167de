#!/usr/bin/env python3
"""Checks that the built server takes back the longest definitions that it condenses.

    longest_definition.py [branches]
"""
import sys

from service import account, call, serving

# This makes rules longer, since "branch" has more letters than "term".
OPTION = {"prefer_branches": True} if sys.argv[1:] == ["branches"] else {}


def round_trip(terms, picked):
    label = str(len(call(author, "/vocabularies/1/releases")["items"]))
    release_id = call(terminologist, "/vocabularies/1/releases", {"label": label, "terms": terms})["id"]
    definition = call(author, f"/releases/{release_id}/condense", {"codes": picked, **OPTION})
    expanded = call(author, f"/releases/{release_id}/expand", definition)
    assert [term["code"] for term in expanded["terms"]] == sorted(picked)
    call(author, "/lists", {"name": label, "release_id": release_id, **definition})


def unrelated_terms(code_length):
    """Each needs a rule of its own, which is longer than its code."""
    codes = [str(number).zfill(code_length) for number in range(1_000_000)]
    return [{"code": code, "name": "T"} for code in codes], codes


def long_exclusions():
    """The rules name terms that weren't picked, and whose codes are far longer than those that were."""
    picked = [str(number) for number in range(500_002)]
    unwanted = [str(number).ljust(100, "x") for number in range(499_997)]
    terms = [{"code": code, "name": "T", "parents": ["Top"]} for code in picked + unwanted]
    return [{"code": "Top", "name": "T"}, *terms], picked


with serving():
    terminologist, author = map(account, ["terminologist", "author"])
    call(terminologist, "/vocabularies", {"name": "Invented"})
    round_trip(*unrelated_terms(64))  # A million of these just fit in the 64 MiB that picked codes may take.
    round_trip(*long_exclusions())
