#!/usr/bin/env python3
"""Holds each kind of write open in the database, as if it were very large, and sends others meanwhile.

It counts the tries that a write takes, which doesn't depend on its size or the machine's speed.

    overlaps.py [unrelated]
"""
import contextlib
import http.client
import itertools
import signal
import subprocess
import sys
import time
from concurrent.futures import ThreadPoolExecutor
from typing import NamedTuple

from service import ADMIN, DATABASE_URL, PORT, account, call, encode, running, send, serving, sql

OTHER_PORT = PORT + 1
RULES = [{"action": "include", "scope": "branch", "code": "T0"}]
names = map("name-{}".format, itertools.count())
background = ThreadPoolExecutor(100)


class Write(NamedTuple):
    table: str
    token: str
    path: str
    body: dict = None
    method: str = "POST"

    def send(self, **options):
        return send(self.token, self.path, self.body, method=self.method, **options)

    def add(self):
        return call(self.token, self.path, self.body).get("id")


# Each of these returns a write that hasn't been sent. It adds whatever that needs and isn't given.

def add_account():
    return Write("account", ADMIN, "/accounts", {"name": next(names), "role": "reviewer"})


def replace_token():
    return Write("account", ADMIN, f"/accounts/{add_account().add()}/token", {})


def add_vocabulary(name=None):
    return Write("vocabulary", terminologist, "/vocabularies", {"name": name or next(names)})


def load(vocabulary=None, label=None, size=2):
    terms = [{"code": f"T{number}", "name": "A term"} for number in range(size)]
    path = f"/vocabularies/{vocabulary or add_vocabulary().add()}/releases"
    return Write("release", terminologist, path, {"label": label or next(names), "terms": terms})


def draft(name=None):
    return Write("code_list", author, "/lists", {"name": name or next(names), "release_id": earlier, "rules": RULES})


def edit(list_id=None, name=None):
    return Write("code_list", author, f"/lists/{list_id or draft().add()}", {**draft(name).body, "revision": 1}, "PUT")


def delete(list_id=None):
    return Write("code_list", author, f"/lists/{list_id or draft().add()}", method="DELETE")


def approve(list_id=None):
    return Write("list_version", reviewer, f"/lists/{list_id or draft().add()}/approve", {"revision": 1})


def approved_list():
    list_id = draft().add()
    approve(list_id).add()
    return list_id


def accept(list_id=None):
    body = {"version": 1, "release_id": later}
    return Write("list_version", reviewer, f"/lists/{list_id or approved_list()}/accept", body)


def propose(list_id=None):
    body = {"version": 1, "release_id": later, "rules": [], "reason": "A reason"}
    return Write("amendment", author, f"/lists/{list_id or approved_list()}/amendments", body)


def approve_amendment(amendment=None):
    return Write("list_version", reviewer, f"/amendments/{amendment or propose().add()}/approve", {})


def reject(amendment=None):
    return Write("amendment", reviewer, f"/amendments/{amendment or propose().add()}/reject", {"note": "A note"})


def withdraw(amendment=None):
    return Write("amendment", author, f"/amendments/{amendment or propose().add()}/withdraw", {})


DECISIONS = [approve_amendment, reject, withdraw]
KINDS = [add_account, replace_token, add_vocabulary, load, draft, edit, delete, approve, accept, propose, *DECISIONS]


@contextlib.contextmanager
def holding(table, moment="before", when="nextval('rows_written') = 1"):
    """Until this ends, a transaction waits just before or after it writes such a row of the table."""
    sql(f"""
        set search_path = {schema};
        set client_min_messages = warning;
        drop function if exists hold cascade;
        drop sequence if exists rows_written;
        create sequence rows_written;
        create function hold() returns trigger language plpgsql as $$ begin
          if {when} then perform pg_advisory_xact_lock_shared(1); end if;
          return coalesce(new, old);
        end $$;
        create trigger hold {moment} insert or update or delete on {table} for each row execute function hold()
        """)
    pipes = {"stdin": subprocess.PIPE, "stdout": subprocess.PIPE, "text": True}
    with subprocess.Popen(["psql", "-XqAt", "-d", DATABASE_URL], **pipes) as holder:
        print("select pg_advisory_lock(1);", file=holder.stdin, flush=True)
        holder.stdout.readline()
        yield


def rows_written():
    return int(sql(f"select last_value from {schema}.rows_written"))


def wait_until_blocked(count):
    blocked = "select count(*) from pg_stat_activity where datname = current_database() and wait_event_type = 'Lock'"
    deadline = time.monotonic() + 30
    while int(sql(blocked)) < count:
        assert time.monotonic() < deadline, f"{count} writes should be waiting for locks"
        time.sleep(0.01)


def succeeds(answer):
    assert answer[0] < 300, answer


def unrelated_writes():
    """No write waits for one to other rows, or has to be done again because of it."""
    for kind, moment, has_keys in itertools.product(KINDS, ["before", "after"], [False, True]):
        # The load that's held is of the vocabulary that the lists are on.
        held = load(vocabulary=1) if kind is load else kind()
        others = list(background.map(lambda other: other(), KINDS))
        with holding(held.table, moment):
            answer = background.submit(held.send, key=has_keys and next(names))
            wait_until_blocked(1)
            for sent in [background.submit(other.send, key=has_keys and next(names), within=20) for other in others]:
                succeeds(sent.result())
            assert not answer.done()
            before = rows_written()

        succeeds(answer.result())
        if rows_written() != before:
            yield f"{kind.__name__} was done again, when held {moment} its write{' with a key' * has_keys}"


def crowd_of_loads(loads, kinds=KINDS):
    """More loads than the server has connections don't keep anyone else waiting."""
    others = [other() for other in kinds]
    with holding("release", when="new.label like 'Held%'"):
        answers = [background.submit(held.send) for held in loads]
        wait_until_blocked(1)
        time.sleep(2)  # for the rest to arrive
        for other in others:
            succeeds(other.send(within=20))
    for answer in answers:
        succeeds(answer.result())


def crowds_of_every_size():
    """Loads of all sizes together leave a connection for every other kind of write."""
    loads = [load(label="Held", size=size) for size in [2, 1_000, 10_000, 20_000] for _ in range(16)]
    crowd_of_loads(loads, [kind for kind in KINDS if kind is not load])


def held_up_load(server):
    """A load outlasts some seconds in which the server is too busy with others to get back to it."""
    held = load()
    with holding(held.table):
        answer = background.submit(held.send, port=OTHER_PORT)
        wait_until_blocked(1)
        server.send_signal(signal.SIGSTOP)
    time.sleep(5)
    server.send_signal(signal.SIGCONT)
    succeeds(answer.result())


def from_spare_account(write):
    """Returns the write with a new account's token, and the write that replaces that token."""
    role = {ADMIN: "admin", terminologist: "terminologist", author: "author", reviewer: "reviewer"}[write.token]
    path = f"/accounts/{call(ADMIN, '/accounts', {'name': next(names), 'role': role})['id']}/token"
    return write._replace(token=call(ADMIN, path, {})["token"]), Write("account", ADMIN, path, {})


def shut_out_while_waiting():
    """A load isn't stored if its token was replaced while it waited for its turn."""
    vocabulary = add_vocabulary().add()
    late, shut_out = from_spare_account(load(vocabulary))
    with holding("release"):
        answers = [background.submit(load(vocabulary, "First").send)]
        wait_until_blocked(1)
        answers.append(background.submit(late.send))
        time.sleep(1)  # for it to sign in
        succeeds(shut_out.send())
    assert [answer.result()[0] for answer in answers] == [201, 401]
    assert [release["label"] for release in call(author, f"/vocabularies/{vocabulary}/releases")["items"]] == ["First"]


def shut_out_while_sending():
    """No kind of write is saved if its token was replaced before the last of its body arrived."""
    tables = ["account", "vocabulary", "release", "code_list", "list_version", "amendment"]
    everything = " union all ".join(f"select {table}::text from {schema}.{table}" for table in tables) + " order by 1"
    for kind in KINDS:
        write, shut_out = from_spare_account(kind())
        body = encode(write.body or {})
        connection = http.client.HTTPConnection("127.0.0.1", PORT, timeout=60)
        connection.request(write.method, write.path, body[:-1], {
            "authorization": f"Bearer {write.token}", "content-type": "application/json", "content-length": len(body)})
        time.sleep(0.3)  # for it to sign in
        succeeds(shut_out.send())
        before = sql(everything)
        connection.send(body[-1:])
        status = connection.getresponse().status
        if status != 401 or sql(everything) != before:
            yield f"{kind.__name__} got {status}, though its token had been replaced"


def race(first, second):
    """Sends `second` to another copy of the server, once `first` has made its checks."""
    with holding(first.table):
        answers = [background.submit(first.send)]
        wait_until_blocked(1)
        answers.append(background.submit(second.send, port=OTHER_PORT))
        wait_until_blocked(2)
    succeeds(answers[0].result())
    return answers[1].result()


def rival_writes():
    """Of two writes to one thing, the second is answered as if it had come after the first."""
    def expect(status, code, first, second):
        answer = race(first, second)
        assert (answer[0], answer[1].get("code")) == (status, code), (first.path, second.path, answer)

    for first, status, code in [(edit, 409, "stale_revision"), (approve, 409, "already_approved"), (delete, 404, None)]:
        for second in [edit, approve, delete]:
            list_id = draft().add()
            expected = (204, None) if (first, second) == (edit, delete) else (status, code)
            expect(*expected, first(list_id), second(list_id))

    for second in [accept, propose]:
        for first, code in [(accept, "stale_version"), (propose, "amendment_open")]:
            list_id = approved_list()
            expect(409, code, first(list_id), second(list_id))

    for first, second in itertools.product(DECISIONS, repeat=2):
        amendment = propose().add()
        expect(409, "not_open", first(amendment), second(amendment))

    for first, second in itertools.product([draft, edit], repeat=2):
        name = next(names)
        expect(409, "name_taken", first(name=name), second(name=name))

    vocabulary = add_vocabulary().add()
    expect(409, "label_taken", load(vocabulary, "Same"), load(vocabulary, "Same"))
    expect(201, None, load(vocabulary, "First"), load(vocabulary, "Second"))
    listed = call(author, f"/vocabularies/{vocabulary}/releases")["items"]
    assert [release["label"] for release in listed] == ["Same", "First", "Second"]


with serving() as schema, running(schema, OTHER_PORT) as other_copy:
    terminologist, author, reviewer = map(account, ["terminologist", "author", "reviewer"])
    earlier, later = load().add(), load(vocabulary=1).add()
    if sys.argv[1:] == ["unrelated"]:
        sys.exit("\n".join(unrelated_writes()) or None)

    rival_writes()
    assert not (saved := list(shut_out_while_sending())), saved
    shut_out_while_waiting()
    crowd_of_loads([load(vocabulary=1, label=f"Held {number}") for number in range(30)])
    crowd_of_loads([load(label="Held", size=10_001) for _ in range(20)])
    crowd_of_loads([load(label="Held", size=10_000) for _ in range(20)])
    held_up_load(other_copy)

for connections in [5, 8, 16]:
    with serving(SQL_POOL=str(connections)) as schema:
        terminologist, author, reviewer = map(account, ["terminologist", "author", "reviewer"])
        earlier, later = load().add(), load(vocabulary=1).add()
        crowds_of_every_size()
