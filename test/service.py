"""Starts the built program, calls it and sets up contracts, for the scripts in this folder."""
import json
import os
import subprocess
import time
import urllib.error
import urllib.request

ADMIN = "a token that's only for this test"

# Ships earn pay and time, and the weather earns only time.
TERMS = {
    "precedence": ["contractor", "weather", "port"],
    "port_pay_per_hour": 1200, "port_earns_time": True,
    "weather_pay_per_hour": 0, "weather_earns_time": True,
}


def call(method, path, body=None, token=ADMIN, key=None):
    request = urllib.request.Request(
        os.environ["URL"] + path,
        method=method,
        data=None if body is None else json.dumps(body).encode(),
        headers={"Authorization": f"Bearer {token}", "Content-Type": "application/json"},
    )
    if key:
        request.add_header("Idempotency-Key", key)
    try:
        with urllib.request.urlopen(request, timeout=300) as reply:
            return reply.status, json.loads(reply.read() or "null")
    except urllib.error.HTTPError as refusal:
        return refusal.code, refusal.read()


def ok(method, path, body=None, token=ADMIN):
    status, reply = call(method, path, body, token)
    assert 200 <= status < 300, (method, path, status, reply)
    return reply


def wait_for_server():
    for _ in range(300):
        try:
            urllib.request.urlopen(os.environ["URL"] + "/healthz", timeout=5).close()
            return
        except OSError:
            time.sleep(0.1)
    raise SystemExit("the server didn't start")


def add_contract(starts_on="2020-01-01", due_on="2029-12-31", terms=TERMS):
    """Returns the new contract's path."""
    added = ok("POST", "/contracts", {
        "name": "North channel", "currency": "USD", "time_zone": "UTC",
        "starts_on": starts_on, "due_on": due_on, "terms": terms,
    })
    return f"/contracts/{added['id']}"


def id_of(path):
    return int(path.rpartition("/")[2])


def add_person(contract, post):
    account = ok("POST", "/accounts", {"name": post, "role": "member"})["id"]
    ok("PUT", f"{contract}/seats/{account}", {"post": post})
    return account, ok("POST", f"/accounts/{account}/token")["token"]


def run_sql(statements):
    """Returns the rows of the result, each as a line of text."""
    command = ["psql", "-qAt", os.environ["DATABASE_URL"], "-c", statements]
    return subprocess.check_output(command, text=True).splitlines()


def add_ships(contract, captain, ids, first_day, minutes_apart=10, note=""):
    """Adds a pending five-minute ship for each id in a range, which would be slow to log one at a
    time. If `minutes_apart` is negative, each is earlier than the last."""
    run_sql(f"""
        insert into stoppage (id, contract_id, kind, starts_at, ends_at, note, logged_by)
        select {ids.start} + n, {id_of(contract)}, 'passing_ship', start, start + interval '5 min',
          '{note}', {captain}
        from generate_series(0, {len(ids) - 1}) n, lateral (
          select timestamptz '{first_day}Z' + n * interval '{minutes_apart} min' as start) ship""")


def with_server(check, admin_token=ADMIN):
    settings = {**os.environ, "ADMIN_TOKEN": admin_token}
    server = subprocess.Popen([os.environ["PROGRAM"]], env=settings)
    try:
        wait_for_server()
        check()
    finally:
        server.terminate()
        server.wait()
