#!/usr/bin/env python3
"""Accepts all 50,000 stoppages of a full contract in one request, and repeats that under its key."""
import time

from service import add_person, call, ok, run_sql, with_server

STOPPAGES = 50_000

# With ids this long the reply is as large as it can be, and it still has to be kept with its key.
FIRST_ID = 9 * 10**18


def check():
    contract_id = ok("POST", "/contracts", {
        "name": "Backlog", "currency": "USD", "time_zone": "UTC",
        "starts_on": "2020-01-01", "due_on": "2029-12-31",
        "terms": {
            "precedence": ["contractor", "weather", "port"],
            "port_pay_per_hour": 1200, "port_earns_time": True,
            "weather_pay_per_hour": 0, "weather_earns_time": True,
        },
    })["id"]
    contract = f"/contracts/{contract_id}"
    captain, _ = add_person(contract, "captain")
    engineer, token = add_person(contract, "engineer")
    run_sql(f"""
        insert into stoppage (id, contract_id, kind, starts_at, ends_at, note, logged_by)
        select {FIRST_ID} + n, {contract_id}, 'passing_ship',
          timestamptz '2023-01-01Z' - n * interval '10 min',
          timestamptz '2023-01-01Z' - n * interval '10 min' + interval '5 min',
          repeat('x', 2000), {captain}
        from generate_series(0, {STOPPAGES - 1}) n""")

    def accept_pending(key):
        return call("POST", f"{contract}/accept-pending", {"through": "2023-01-01"}, token, key)

    ids = list(range(FIRST_ID, FIRST_ID + STOPPAGES))
    began = time.monotonic()
    assert accept_pending("a") == (200, {"accepted": ids})
    print(f"{len(ids)} accepted in {time.monotonic() - began:.1f} s")
    assert accept_pending("a") == (200, {"accepted": ids})
    assert accept_pending("b") == (200, {"accepted": []})

    assert ok("GET", f"{contract}/statement")["award"]["waiting_pay"] == STOPPAGES * 100
    for stoppage in ids[::999] + ids[-1:]:
        decisions = ok("GET", f"{contract}/stoppages/{stoppage}/decisions")["items"]
        assert [(it["status"], it["decided_by"]) for it in decisions] == [("accepted", engineer)]


with_server(check)
