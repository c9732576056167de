"""Starts the built server and calls it, for the scripts in this folder. It needs PROGRAM, PORT and
an empty database in DATABASE_URL, and `sql` needs psql.
"""
import contextlib
import json
import os
import secrets
import subprocess
import sys
import time
import urllib.error
import urllib.request

PORT = int(os.environ["PORT"])
DATABASE_URL = os.environ["DATABASE_URL"]
ADMIN = secrets.token_hex(16)


def encode(body):
    return json.dumps(body, separators=(",", ":")).encode()


def send(token, path, body=None, within=600, method=None, key=None, port=PORT):
    """Returns the status and the reply. A large body can be encoded beforehand."""
    data = body if body is None or isinstance(body, bytes) else encode(body)
    headers = {"authorization": f"Bearer {token}", "content-type": "application/json"}
    if key:
        headers["idempotency-key"] = key
    request = urllib.request.Request(f"http://127.0.0.1:{port}{path}", data, headers, method=method)
    began = time.monotonic()
    try:
        response = urllib.request.urlopen(request, timeout=within)
        status, reply = response.status, response.read()
    except urllib.error.HTTPError as e:
        status, reply = e.code, e.read()
    except TimeoutError:
        sys.exit(f"{path} took over {within} s")
    print(f"{time.monotonic() - began:6.2f} s  {len(data or ''):>11,} in {len(reply):>11,} out  {path}")
    return status, json.loads(reply or "{}")


def call(token, path, body=None, refused_with=None, within=600):
    status, reply = send(token, path, body, within)
    assert status < 300 or status == refused_with, f"{path}: {status} {str(reply)[:300]}"
    return reply


def account(role):
    added = call(ADMIN, "/accounts", {"name": role, "role": role})
    return call(ADMIN, f"/accounts/{added['id']}/token", {})["token"]


def sql(statement):
    return subprocess.check_output(["psql", "-XqAt", "-d", DATABASE_URL, "-c", statement], text=True).strip()


def wait_until_up(port):
    for _ in range(600):
        try:
            return urllib.request.urlopen(f"http://127.0.0.1:{port}/healthz", timeout=5)
        except OSError:
            time.sleep(0.1)
    sys.exit("the server didn't start")


@contextlib.contextmanager
def running(schema, port, **more_settings):
    """Runs a copy of the server on the tables in this schema. Yields its process."""
    address = f"{DATABASE_URL}{'&' if '?' in DATABASE_URL else '?'}schema={schema}"
    settings = {**os.environ, "ADMIN_TOKEN": ADMIN, "DATABASE_URL": address, "PORT": str(port), **more_settings}
    server = subprocess.Popen([os.environ["PROGRAM"]], env=settings)
    try:
        wait_until_up(port)
        yield server
    finally:
        server.terminate()
        server.wait()


@contextlib.contextmanager
def serving(**more_settings):
    """Runs the server on new tables, in a schema of their own. Yields that schema's name."""
    schema = f"run_{secrets.token_hex(4)}"
    sql(f"create schema {schema}")
    with running(schema, PORT, **more_settings):
        yield schema
