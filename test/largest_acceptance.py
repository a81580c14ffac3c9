#!/usr/bin/env python3
"""Accepts a large backlog while others go on writing, and then all 50,000 stoppages of a full
contract."""
import time
from concurrent.futures import ThreadPoolExecutor

from service import add_contract, add_person, add_ships, call, ok, with_server


def add_backlog(ids):
    """Adds a contract with a pending five-minute ship for each id, and returns its path."""
    contract = add_contract()
    captain, _ = add_person(contract, "captain")
    add_ships(contract, captain, ids, "2023-01-01", minutes_apart=-10, note="x" * 2000)
    return contract


def accept_pending(contract, token, key=None):
    return call("POST", f"{contract}/accept-pending", {"through": "2023-01-01"}, token, key)


def check_busy_contract():
    """This many take long enough to conflict with other writes on every try, unless those wait."""
    ids = range(1_000_000, 1_012_000)
    contract = add_backlog(ids)
    captain, engineer, rival = (
        add_person(contract, post)[1] for post in ["captain", "engineer", "engineer"]
    )
    swell = {"kind": "rough_water", "starts_at": "2024-01-01T00:00:00Z", "ends_at": "2024-01-01T01:00:00Z"}
    disputed = []

    def keep_logging():
        while not running.done():
            ok("POST", f"{contract}/stoppages", swell, captain)

    # The captain has a thread of their own, since a dispute may wait for a row that's being accepted.
    with ThreadPoolExecutor(2) as pool:
        running = pool.submit(accept_pending, contract, engineer)
        logging = pool.submit(keep_logging)
        while not running.done():
            disputed.append(ids[-1] - len(disputed))
            ok("POST", f"{contract}/stoppages/{disputed[-1]}/dispute", {"reason": "No."}, rival)
        logging.result()

    status, reply = running.result()
    assert status == 200, (status, reply)
    accepted = set(reply["accepted"])
    assert accepted | set(disputed) == set(ids)
    for stoppage in disputed:
        decisions = ok("GET", f"{contract}/stoppages/{stoppage}/decisions")["items"]
        expected = ["accepted", "disputed"] if stoppage in accepted else ["disputed"]
        assert [it["status"] for it in decisions] == expected


def check_full_contract():
    """With ids this long the reply is as large as it can be, and it's still kept with its key."""
    ids = range(9 * 10**18, 9 * 10**18 + 50_000)
    contract = add_backlog(ids)
    engineer, token = add_person(contract, "engineer")

    began = time.monotonic()
    assert accept_pending(contract, token, "a") == (200, {"accepted": list(ids)})
    print(f"{len(ids)} accepted in {time.monotonic() - began:.1f} s")
    assert accept_pending(contract, token, "a") == (200, {"accepted": list(ids)})
    assert accept_pending(contract, token, "b") == (200, {"accepted": []})

    assert ok("GET", f"{contract}/statement")["award"]["waiting_pay"] == len(ids) * 100
    for stoppage in [*ids[::999], ids[-1]]:
        decisions = ok("GET", f"{contract}/stoppages/{stoppage}/decisions")["items"]
        assert [(it["status"], it["decided_by"]) for it in decisions] == [("accepted", engineer)]


def check():
    check_busy_contract()
    check_full_contract()


with_server(check)
