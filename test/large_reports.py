#!/usr/bin/env python3
"""Reads reports that have very many terms or links from the built server, and checks all their links.

    large_reports.py [largest]
"""
import sys

from service import account, call, serving


def term(code, parents=()):
    return {"code": code, "name": "A term", "parents": list(parents)}


def rule(action, code, scope="branch"):
    return {"action": action, "scope": scope, "code": code}


def report(earlier, later, rules, within=600, **settings):
    with serving(**settings):
        terminologist, author, reviewer = map(account, ["terminologist", "author", "reviewer"])
        call(terminologist, "/vocabularies", {"name": "Invented"})
        for label, terms in [("earlier", earlier), ("later", later)]:
            call(terminologist, "/vocabularies/1/releases", {"label": label, "terms": terms})
        call(author, "/lists", {"name": "Large", "release_id": 1, "rules": rules})
        call(reviewer, "/lists/1/approve", {"revision": 1})
        return call(reviewer, "/lists/1/differences/2", within=within)


def links_of(report):
    return [(link["child"], link["parent"], link["change"], link["action"]) for link in report["links"]]


def many_terms_under_many_links():
    """Keeping each link for each term would take more memory than this server has."""
    tops = [f"E{number}" for number in range(99)]
    rest = [term("FX"), *map(term, tops), *(term(f"T{number}", ["H"]) for number in range(350_000))]
    rules = [rule("include", "FX"), rule("exclude", "H", "term"), *(rule("exclude", top) for top in tops)]
    found = report([*rest, term("H", ["FX"])], [*rest, term("H", ["FX", *tops])], rules, 30, STET_MEMORY="1G")
    assert found["entering"] == [] and [len(move["causes"]) for move in found["leaving"]] == [1] * 350_000
    assert links_of(found) == [("H", top, "link_added", "exclude") for top in sorted(tops)]


def deep_chain(depth):
    """Each term is beneath all the links before its own, so climbing from each in turn would never end."""
    def chain(more):
        return [term("T0"), term("LES"), *(term(f"T{n}", [f"T{n - 1}", *more]) for n in range(1, depth))]

    found = report(chain([]), chain(["LES"]), [rule("include", "T0"), rule("exclude", "LES")], 30)
    assert links_of(found) == sorted((f"T{n}", "LES", "link_added", "exclude") for n in range(1, depth))


def replaced(count, parents, code_size, padding="0", **settings):
    """Every term under these parents is replaced, so the report has each of their links twice."""
    old, new = ([f"{side}{n}-".ljust(code_size, padding) for n in range(count)] for side in "ab")
    earlier, later = ([*map(term, parents), *(term(code, parents) for code in codes)] for codes in [old, new])
    found = report(earlier, later, [rule("include", parent) for parent in parents], **settings)
    assert len(found["entering"]) == len(found["leaving"]) == count
    assert links_of(found) == [
        (code, parent, change, "include")
        for codes, change in [(old, "link_removed"), (new, "link_added")]
        for code in sorted(codes) for parent in sorted(parents)]


if sys.argv[1:] == ["largest"]:
    replaced(999_998, ["A", "B"], 18, STET_MEMORY="4G")
    replaced(999_998, ["A", "B"], 86)
    # About the longest reply that the limits allow, since JSON takes two bytes for a quote.
    replaced(20_000, [f"P{number:059}" for number in range(100)], 100, padding='"')
else:
    many_terms_under_many_links()
    deep_chain(100_000)
