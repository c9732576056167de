#!/usr/bin/env python3
"""Loads large releases on the built server, while reviewers and other terminologists go on working.

    busy_day.py [--idle-machine]

With --idle-machine it also checks how long things take, and tries a million terms.
"""
import itertools
import random
import sys
import time
from concurrent.futures import ThreadPoolExecutor, wait

from service import account, call, encode, send, serving

IS_TIMED = "--idle-machine" in sys.argv
SMALL = [{"code": "A", "name": "A"}, {"code": "B", "name": "B", "parents": ["A"]}]
names = (f"Number {number}" for number in itertools.count())
background = ThreadPoolExecutor()


class Large:
    """A release of the terms C0 and up, each beneath one or two that come before it."""

    def __init__(self, size):
        rng = random.Random(1)
        self.size = size
        self.terms = encode([
            {"code": f"C{number}", "name": f"Term {number}",
             "parents": [f"C{rng.randrange(number)}" for _ in range(rng.randint(1, 2) if number else 0)]}
            for number in range(size)])

    def send(self, vocabulary, label=None):
        body = b'{"label":%s,"terms":%s}' % (encode(label or next(names)), self.terms)
        return send(terminologist, vocabulary, body)


def created(answer):
    status, reply = answer
    assert status == 201, answer
    return reply


def promptly(token, path, body):
    return created(send(token, path, body, within=1.5 if IS_TIMED else 600))


def branch(code):
    return [{"action": "include", "scope": "branch", "code": code}]


def add_vocabulary():
    """Returns the path of its releases."""
    return f"/vocabularies/{call(terminologist, '/vocabularies', {'name': next(names)})['id']}/releases"


def load_small(vocabulary):
    return promptly(terminologist, vocabulary, {"label": next(names), "terms": SMALL})["id"]


def publish(release_id, code="A", post=promptly):
    added = post(author, "/lists", {"name": next(names), "release_id": release_id, "rules": branch(code)})
    post(reviewer, f"/lists/{added['id']}/approve", {"revision": 1})
    return f"/lists/{added['id']}"


def beside(write, other_work, every):
    """Returns the id that `write` adds, and how long it took."""
    began = time.monotonic()
    answer = background.submit(write)
    while not wait([answer], timeout=every).done:
        other_work()
    return created(answer.result())["id"], time.monotonic() - began


def undisturbed(write, other_work, every=1):
    """Checks that other work doesn't stop `write` or multiply its time. Returns the id that it adds."""
    added, seconds = beside(write, other_work, every)
    if IS_TIMED:
        _, alone = beside(write, lambda: None, every)
        assert seconds < 2 * alone, f"it took {seconds:.1f} s, and {alone:.1f} s alone"
    return added


def beside_approvals():
    release_id = undisturbed(lambda: large.send(add_vocabulary()), lambda: publish(first_small))
    terms = call(author, f"/releases/{release_id}/expand", {"rules": branch("C0")})["terms"]
    assert len(terms) == large.size


def beside_acceptances():
    lists = [publish(first_small) for _ in range(120)]

    def accept():
        assert promptly(reviewer, f"{lists.pop()}/accept", {"version": 1, "release_id": second_small}) == {"version": 2}

    undisturbed(lambda: large.send(add_vocabulary()), accept)


def beside_small_loads():
    third = add_vocabulary()
    undisturbed(lambda: large.send(add_vocabulary()), lambda: load_small(third))


def beside_approvals_on_its_own_vocabulary():
    vocabulary = add_vocabulary()
    earlier = load_small(vocabulary)
    undisturbed(lambda: large.send(vocabulary), lambda: publish(earlier))


def overlapping_loads_keep_their_order():
    vocabulary = add_vocabulary()

    def send_small():
        time.sleep(3)
        return send(terminologist, vocabulary, {"label": next(names), "terms": SMALL})

    answers = [background.submit(large.send, vocabulary), background.submit(send_small)]
    seen, is_answered = [], False
    while not is_answered:
        is_answered = not wait(answers, timeout=0.02).not_done
        before, seen = seen, call(author, vocabulary)["items"]
        assert seen[:len(before)] == before

    roots = {created(answer.result())["id"]: root for answer, root in zip(answers, ["C0", "A"])}
    first, second = (release["id"] for release in seen)
    on_first, on_second = (publish(release_id, roots[release_id], post=call) for release_id in [first, second])
    created(send(reviewer, f"{on_first}/accept", {"version": 1, "release_id": second}))
    status, reply = send(reviewer, f"{on_second}/accept", {"version": 1, "release_id": first})
    assert (status, reply["code"]) == (409, "not_later")


def one_label_twice():
    vocabulary = add_vocabulary()
    answers = background.map(lambda _: large.send(vocabulary, "Twice"), range(2))
    assert sorted((status, reply.get("code")) for status, reply in answers) == [(201, None), (409, "label_taken")]
    assert [release["term_count"] for release in call(author, vocabulary)["items"]] == [large.size]


def a_million_terms_and_a_million_rules():
    largest = Large(1_000_000)
    release_id = undisturbed(lambda: largest.send(add_vocabulary()), lambda: publish(first_small), every=5)
    assert call(author, f"/releases/{release_id}")["term_count"] == largest.size

    rules = encode([{"action": "include", "scope": "term", "code": f"C{number}"} for number in range(largest.size)])

    def draft():
        return send(author, "/lists", b'{"name":%s,"release_id":%d,"rules":%s}' % (encode(next(names)), release_id, rules))

    undisturbed(draft, lambda: publish(first_small))


with serving():
    terminologist, author, reviewer = map(account, ["terminologist", "author", "reviewer"])
    small = add_vocabulary()
    first_small, second_small = load_small(small), load_small(small)
    large = Large(350_000)

    beside_approvals()
    beside_acceptances()
    beside_small_loads()
    beside_approvals_on_its_own_vocabulary()
    overlapping_loads_keep_their_order()
    one_label_twice()
    if IS_TIMED:
        a_million_terms_and_a_million_rules()
