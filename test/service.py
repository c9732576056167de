"""Starts the built server and calls it, for the scripts in this folder. It needs PROGRAM, PORT and
an empty database in DATABASE_URL.
"""
import contextlib
import json
import os
import secrets
import subprocess
import sys
import time
import urllib.error
import urllib.request

URL = f"http://127.0.0.1:{os.environ['PORT']}"
ADMIN = secrets.token_hex(16)


def call(token, path, body=None, refused_with=None):
    data = None if body is None else json.dumps(body, separators=(",", ":")).encode()
    headers = {"authorization": f"Bearer {token}", "content-type": "application/json"}
    began = time.monotonic()
    try:
        reply = urllib.request.urlopen(urllib.request.Request(URL + path, data, headers), timeout=600).read()
    except urllib.error.HTTPError as e:
        reply = e.read()
        assert e.code == refused_with, f"{path}: {e.code} {reply[:300]}"
    print(f"{time.monotonic() - began:6.2f} s  {len(data or ''):>11,} in {len(reply):>11,} out  {path}")
    return json.loads(reply)


def account(role):
    added = call(ADMIN, "/accounts", {"name": role, "role": role})
    return call(ADMIN, f"/accounts/{added['id']}/token", {})["token"]


def wait_until_up():
    for _ in range(600):
        try:
            return urllib.request.urlopen(URL + "/healthz", timeout=5)
        except OSError:
            time.sleep(0.1)
    sys.exit("the server didn't start")


@contextlib.contextmanager
def serving():
    server = subprocess.Popen([os.environ["PROGRAM"]], env={**os.environ, "ADMIN_TOKEN": ADMIN})
    try:
        wait_until_up()
        yield
    finally:
        server.terminate()
        server.wait()
