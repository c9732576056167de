#!/usr/bin/env python3
"""Takes a list through two large releases on the built server, and checks each answer against a
plain search. It needs PROGRAM, PORT and an empty database in DATABASE_URL.

    large_release.py [TERMS [SHAPE]]
"""
import random
import sys

from service import account, call, serving

TERMS = int(sys.argv[1]) if len(sys.argv) > 1 else 100_000
SHAPE = sys.argv[2] if len(sys.argv) > 2 else "clinical"
rng = random.Random(1)


def code(number):
    return str(100_000_000 + number)


def parents_of(number):
    if number == 0:
        return set()
    if SHAPE == "chain":
        return {number - 1}
    if SHAPE == "tangle":
        return {rng.randrange(max(number - 50, 0), number) for _ in range(4)}
    main = (number - 1) // 5
    return {main, rng.randint(main // 2, main)} if rng.random() < 0.4 else {main}


def revised(release):
    """Moves some terms, retires some leaves and adds as many new terms."""
    later = dict(release)
    for number in rng.sample(range(1, TERMS), TERMS // 200):
        later[code(number)] = {code(rng.randrange(number // 2, number))}
    leaves = sorted(set(later) - set().union(*later.values()))
    retired = rng.sample(leaves, min(len(leaves), TERMS // 200))
    for index, leaf in enumerate(retired):
        later[code(TERMS + index)] = later.pop(leaf)
    return later


def load(token, label, release):
    terms = [{"code": c, "name": f"Invented clinical finding number {c}", "parents": sorted(ps)}
             for c, ps in release.items()]
    rng.shuffle(terms)
    return call(token, "/vocabularies/1/releases", {"label": label, "terms": terms})["id"]


def reached(starts, neighbors):
    found, waiting = set(), list(starts)
    while waiting:
        term = waiting.pop()
        if term not in found:
            found.add(term)
            waiting += neighbors(term)
    return found


def covered(release, rules, action):
    children = {}
    for child, parents in release.items():
        for parent in parents:
            children.setdefault(parent, []).append(child)

    own = [r for r in rules if r["action"] == action and r["code"] in release]
    tops = [r["code"] for r in own if r["scope"] == "branch"]
    return reached(tops, lambda term: children.get(term, [])) | {r["code"] for r in own}


def expand(release, rules):
    return covered(release, rules, "include") - covered(release, rules, "exclude")


def responsible_links(earlier, later, rules, moved):
    links = []
    for change, here, there in [("link_added", later, earlier), ("link_removed", earlier, later)]:
        for action in ["include", "exclude"]:
            in_branches = covered(here, [r for r in rules if r["scope"] == "branch"], action)
            starts = (moved & here.keys()) - covered(there, rules, action)
            for child in reached(starts, lambda term: here[term] & there.get(term, set())):
                for parent in (here[child] - there.get(child, set())) & in_branches:
                    links.append({"change": change, "child": child, "parent": parent, "action": action})
    return sorted(links, key=lambda link: (link["child"], link["parent"]))


def codes(terms):
    return [term["code"] for term in terms]


def check_condense(token, release_id, release, picked, most_rules):
    rules = call(token, f"/releases/{release_id}/condense", {"codes": sorted(picked)})["rules"]
    print(f"          {len(picked):,} codes became {len(rules):,} rules")
    assert expand(release, rules) == picked and len(rules) <= most_rules
    check_preferring_branches(token, release_id, release, picked, rules)
    return rules


def check_preferring_branches(token, release_id, release, picked, plain):
    rules = call(token, f"/releases/{release_id}/condense", {"codes": sorted(picked), "prefer_branches": True})["rules"]
    at_risk = {"include": release.keys() - picked - covered(release, plain, "exclude"), "exclude": picked}
    above = {action: reached(terms, release.get) for action, terms in at_risk.items()}
    assert rules == [r if r["code"] in above[r["action"]] else {**r, "scope": "branch"} for r in plain]
    assert expand(release, rules) == picked


def check_report(report, rules, earlier, later, before, after):
    assert codes(report["entering"]) == sorted(after - before)
    assert codes(report["leaving"]) == sorted(before - after)
    assert report["links"] == responsible_links(earlier, later, rules, before ^ after)
    for move in report["entering"] + report["leaving"]:
        assert move["causes"]
        for cause in move["causes"]:
            here, there = (later, earlier) if cause["change"].endswith("added") else (earlier, later)
            if cause["change"].startswith("link"):
                assert cause["parent"] in here[cause["child"]] - there.get(cause["child"], set())
            else:
                assert move["code"] in here and move["code"] not in there


def check_list(author, reviewer, name, rules, earlier, later):
    before, after = expand(earlier, rules), expand(later, rules)
    added = call(author, "/lists", {"name": name, "release_id": 1, "rules": rules})
    path = f"/lists/{added['id']}"
    assert codes(call(reviewer, f"{path}/draft")["terms"]) == sorted(before)
    call(reviewer, f"{path}/approve", {"revision": 1})
    [impact] = call(reviewer, "/releases/2/impact")["items"]
    assert (impact["entering_count"], impact["leaving_count"]) == (len(after - before), len(before - after))
    check_report(call(reviewer, f"{path}/differences/2"), rules, earlier, later, before, after)
    assert codes(call(author, f"{path}/approved")["terms"]) == sorted(before)
    call(reviewer, f"{path}/accept", {"version": 1, "release_id": 2})
    assert codes(call(author, f"{path}/approved")["terms"]) == sorted(after)


def check_link_limit(token):
    parents = [f"p{number}" for number in range(100)]
    terms = [{"code": code(number), "name": "Crowded", "parents": parents} for number in range(20_001)]
    reply = call(token, "/vocabularies/1/releases", {"label": "crowded", "terms": terms}, refused_with=422)
    assert reply["code"] == "too_many_links"


def run():
    terminologist, author, reviewer = account("terminologist"), account("author"), account("reviewer")
    call(terminologist, "/vocabularies", {"name": "Invented"})
    check_link_limit(terminologist)
    earlier = {code(n): {code(p) for p in parents_of(n)} for n in range(TERMS)}
    later = revised(earlier)
    assert (load(terminologist, "first", earlier), load(terminologist, "second", later)) == (1, 2)
    assert codes(call(author, f"/releases/1/terms?name=number+{code(TERMS - 1)}")["items"]) == [code(TERMS - 1)]

    written = [{"action": action, "scope": scope, "code": code(number)} for action, scope, number in [
        ("include", "branch", 2), ("include", "branch", 4), ("exclude", "term", 12),
        ("exclude", "branch", 90 if SHAPE == "clinical" else TERMS - 90)]]
    picked = expand(earlier, written)
    assert codes(call(author, "/releases/1/expand", {"rules": written})["terms"]) == sorted(picked)
    check_list(author, reviewer, "Branches", check_condense(author, 1, earlier, picked, 10), earlier, later)

    scattered = set(rng.sample(sorted(earlier), TERMS // 2))
    rules = check_condense(author, 1, earlier, scattered, len(scattered))
    check_list(author, reviewer, "Scattered", rules, earlier, later)


with serving():
    run()
