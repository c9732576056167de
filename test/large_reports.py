#!/usr/bin/env python3
"""Reads reports that have very many terms, links or rules from the built server, and checks them.

    large_reports.py [largest]
"""
import contextlib
import sys

from service import account, call, serving


def term(code, parents=()):
    return {"code": code, "name": "A term", "parents": list(parents)}


def rule(action, code, scope="branch"):
    return {"action": action, "scope": scope, "code": code}


@contextlib.contextmanager
def approved(earlier, later, rules, **settings):
    """Serves both releases, and a list that's approved on the earlier. Yields an author and a reviewer."""
    with serving(**settings):
        terminologist, author, reviewer = map(account, ["terminologist", "author", "reviewer"])
        call(terminologist, "/vocabularies", {"name": "Invented"})
        for label, terms in [("earlier", earlier), ("later", later)]:
            call(terminologist, "/vocabularies/1/releases", {"label": label, "terms": terms})
        call(author, "/lists", {"name": "Large", "release_id": 1, "rules": rules})
        call(reviewer, "/lists/1/approve", {"revision": 1})
        yield author, reviewer


def report(earlier, later, rules, within=600, **settings):
    with approved(earlier, later, rules, **settings) as (_, reviewer):
        return call(reviewer, "/lists/1/differences/2", within=within)


def amend(earlier, later, old_rules, new_rules, within=600, **settings):
    """Returns an amendment's report, and the codes that the list has once that's approved."""
    with approved(earlier, later, old_rules, **settings) as (author, reviewer):
        call(author, "/lists/1/amendments", {"version": 1, "release_id": 2, "rules": new_rules, "reason": "Large"})
        found = call(reviewer, "/amendments/1", within=within)
        call(reviewer, "/amendments/1/approve", {})
        return found, [term["code"] for term in call(reviewer, "/lists/1/approved")["terms"]]


def links_of(report):
    return [(link["child"], link["parent"], link["change"], link["action"]) for link in report["links"]]


def many_terms_under_many_links():
    """Keeping each link for each term would take more memory than this server has."""
    tops = [f"E{number}" for number in range(99)]
    rest = [term("FX"), *map(term, tops), *(term(f"T{number}", ["H"]) for number in range(350_000))]
    rules = [rule("include", "FX"), rule("exclude", "H", "term"), *(rule("exclude", top) for top in tops)]
    found = report([*rest, term("H", ["FX"])], [*rest, term("H", ["FX", *tops])], rules, 30, STET_MEMORY="1G")
    assert found["entering"] == [] and [len(move["causes"]) for move in found["leaving"]] == [1] * 350_000
    assert links_of(found) == [("H", top, "link_added", "exclude") for top in sorted(tops)]


def deep_chain(depth):
    """Each term is beneath all the links before its own, so climbing from each in turn would never end."""
    def chain(more):
        return [term("T0"), term("LES"), *(term(f"T{n}", [f"T{n - 1}", *more]) for n in range(1, depth))]

    found = report(chain([]), chain(["LES"]), [rule("include", "T0"), rule("exclude", "LES")], 30)
    assert links_of(found) == sorted((f"T{n}", "LES", "link_added", "exclude") for n in range(1, depth))


def replaced(count, parents, code_size, padding="0", **settings):
    """Every term under these parents is replaced, so the report has each of their links twice."""
    old, new = ([f"{side}{n}-".ljust(code_size, padding) for n in range(count)] for side in "ab")
    earlier, later = ([*map(term, parents), *(term(code, parents) for code in codes)] for codes in [old, new])
    found = report(earlier, later, [rule("include", parent) for parent in parents], **settings)
    assert len(found["entering"]) == len(found["leaving"]) == count
    assert links_of(found) == [
        (code, parent, change, "include")
        for codes, change in [(old, "link_removed"), (new, "link_added")]
        for code in sorted(codes) for parent in sorted(parents)]


def many_terms_under_many_rules():
    """Keeping each rule for each term would take more memory than this server has."""
    tops, beneath = [f"E{number}" for number in range(99)], [f"T{number}" for number in range(350_000)]
    both = [term("FX"), *map(term, tops), term("H", ["FX", *tops]), *(term(code, ["H"]) for code in beneath)]
    kept, added = [rule("include", "FX")], [rule("exclude", top) for top in tops]
    found, codes = amend(both, both, kept, kept + added[::-1], 30, STET_MEMORY="1G")
    assert found["rules_added"] == [rule("exclude", top) for top in sorted(tops)]
    assert [move["code"] for move in found["leaving"]] == sorted(["H", *beneath])
    assert all(move["causes"] == [{"change": "rule_added", **added[0]}] for move in found["leaving"])
    assert found["entering"] == found["links"] == [] and codes == ["FX"]


def every_rule_replaced(depth, **settings):
    """Each term of a chain has rules of its own, and is beneath the rules of all those before it."""
    codes = [f"T{depth - number:07}" for number in range(depth)]
    chain = [term(code, codes[number - 1:number]) for number, code in enumerate(codes)]
    old, new = ([rule(action, code) for code in codes] + [rule(action, code, "term") for code in codes]
                for action in ["include", "exclude"])
    found, listed = amend(chain, chain, old, new, 60, **settings)
    assert len(found["rules_added"]) == len(found["rules_removed"]) == 2 * depth and listed == []
    assert [move["causes"] for move in found["leaving"]] == [
        [{"change": "rule_added", **rule("exclude", code)}, {"change": "rule_removed", **rule("include", code)}]
        for code in sorted(codes)]


if sys.argv[1:] == ["largest"]:
    replaced(999_998, ["A", "B"], 18, STET_MEMORY="4G")
    replaced(999_998, ["A", "B"], 86)
    # About the longest reply that the limits allow, since JSON takes two bytes for a quote.
    replaced(20_000, [f"P{number:059}" for number in range(100)], 100, padding='"')
    every_rule_replaced(1_000_000, STET_MEMORY="4G")
else:
    many_terms_under_many_links()
    deep_chain(100_000)
    many_terms_under_many_rules()
    every_rule_replaced(50_000)
