"""Starts the built program and calls it, for the scripts in this folder."""
import json
import os
import subprocess
import time
import urllib.error
import urllib.request

ADMIN = "a token that's only for this test"


def call(method, path, body=None, token=ADMIN, key=None):
    request = urllib.request.Request(
        os.environ["URL"] + path,
        method=method,
        data=None if body is None else json.dumps(body).encode(),
        headers={"Authorization": f"Bearer {token}", "Content-Type": "application/json"},
    )
    if key:
        request.add_header("Idempotency-Key", key)
    try:
        with urllib.request.urlopen(request, timeout=300) as reply:
            return reply.status, json.loads(reply.read() or "null")
    except urllib.error.HTTPError as refusal:
        return refusal.code, refusal.read()


def ok(method, path, body=None, token=ADMIN):
    status, reply = call(method, path, body, token)
    assert 200 <= status < 300, (method, path, status, reply)
    return reply


def wait_for_server():
    for _ in range(300):
        try:
            urllib.request.urlopen(os.environ["URL"] + "/healthz", timeout=5).close()
            return
        except OSError:
            time.sleep(0.1)
    raise SystemExit("the server didn't start")


def add_person(contract, post):
    account = ok("POST", "/accounts", {"name": post, "role": "member"})["id"]
    ok("PUT", f"{contract}/seats/{account}", {"post": post})
    return account, ok("POST", f"/accounts/{account}/token")["token"]


def run_sql(statements):
    """Returns the rows of the result, each as a line of text."""
    command = ["psql", "-qAt", os.environ["DATABASE_URL"], "-c", statements]
    return subprocess.check_output(command, text=True).splitlines()


def with_server(check):
    server = subprocess.Popen([os.environ["PROGRAM"]], env={**os.environ, "ADMIN_TOKEN": ADMIN})
    try:
        wait_for_server()
        check()
    finally:
        server.terminate()
        server.wait()
