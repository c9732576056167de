#!/usr/bin/env python3
"""Loads a release, accepts it and reads the approved lists at once, on the built server.

    release_day.py [--idle]

While the service is idle, Postgres gathers its statistics. This has it do so at those moments and
no others, unless --idle says to leave Postgres alone and really wait.
"""
import sys
import time

from service import account, call, serving, sql

IS_IDLING = "--idle" in sys.argv
RULES = [{"action": "include", "scope": "branch", "code": "FX"}]


def numbered(count):
    return [{"code": str(100_000_000 + number), "name": f"Finding {number}"} for number in range(count)]


def fractures(count, has_new=False, name="Fracture"):
    """The terms that the list should have, in order."""
    return numbered(count) + [{"code": "FX", "name": name}] + [{"code": "NEW", "name": "New"}] * has_new


class Vendor:
    def __init__(self, schema):
        self.terms = f"{schema}.term"
        self.terminologist, self.author, self.reviewer = map(account, ["terminologist", "author", "reviewer"])
        call(self.terminologist, "/vocabularies", {"name": "Invented"})
        if not IS_IDLING:
            sql(f"alter table {self.terms} set (autovacuum_enabled = false)")

    def load(self, label, count, listed):
        """Loads `count` numbered terms, with those that are `listed` in the branch FX."""
        terms = {term["code"]: {**term, "parents": ["ROOT"]} for term in numbered(count)}
        terms |= {term["code"]: {**term, "parents": ["ROOT" if term["code"] == "FX" else "FX"]} for term in listed}
        body = {"label": label, "terms": [{"code": "ROOT", "name": "Root"}, *terms.values()]}
        return call(self.terminologist, "/vocabularies/1/releases", body)["id"]

    def publish(self, name, release_id):
        added = call(self.author, "/lists", {"name": name, "release_id": release_id, "rules": RULES})
        call(self.reviewer, f"/lists/{added['id']}/approve", {"revision": 1})

    def accept(self, release_id):
        call(self.reviewer, "/lists/1/accept", {"version": 1, "release_id": release_id})

    def idle(self, seconds, gathers_statistics=True):
        if IS_IDLING:
            time.sleep(seconds)
        elif gathers_statistics:
            sql(f"analyze {self.terms}")

    def check(self, path, version, terms):
        reply = call(self.author, path, within=2)
        assert (reply["version"], reply["term_count"], reply["terms"]) == (version, len(terms), terms), path
        return reply


def second_and_third_releases(vendor):
    first, second = fractures(30_000), fractures(30_000, has_new=True)
    vendor.publish("Fractures", vendor.load("first", 350_000, first))
    vendor.idle(90)
    vendor.accept(vendor.load("second", 350_000, second))
    approved = vendor.check("/lists/1/approved", 2, second)
    assert vendor.check("/lists/1/versions/2", 2, second) == approved
    vendor.check("/lists/1/versions/1", 1, first)

    vendor.idle(90)
    third = fractures(30_000, has_new=True, name="Fracture of bone")
    vendor.publish("Fractures of bone", vendor.load("third", 350_000, third))
    vendor.check("/lists/2/approved", 1, third)
    vendor.check("/lists/1/approved", 2, second)


def thirteenth_release(vendor):
    earlier, later = fractures(2_000), fractures(2_000, has_new=True)
    loaded = [vendor.load(f"number {number}", 100_000, earlier) for number in range(1, 13)]
    vendor.publish("Fractures", loaded[-1])
    vendor.idle(130)
    vendor.accept(vendor.load("number 13", 100_000, later))
    vendor.check("/lists/1/approved", 2, later)

    # Postgres gathers no statistics until a tenth of a table is new.
    vendor.idle(180, gathers_statistics=False)
    vendor.check("/lists/1/approved", 2, later)


for case in [second_and_third_releases, thirteenth_release]:
    with serving() as schema:
        case(Vendor(schema))
