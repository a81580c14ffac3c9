#!/usr/bin/env python3
"""Fills one contract to every quota, has several captains race for its last places, and checks the
statement and the last certificates. Most stoppages go in through psql, since logging them one at a
time would take minutes."""
import json
import time
from collections import Counter
from concurrent.futures import ThreadPoolExecutor
from datetime import date, timedelta

from service import add_contract, add_person, call, id_of, ok, run_sql, with_server

SEEDED = 49_980


def check_over_quota(reply, what):
    status, body = reply
    assert (status, json.loads(body)) == (
        409, {"error": f"the contract has no room for more {what}", "code": "over_quota"}
    ), reply


def fill_until_refused(path, room, what, body_for):
    """Four callers race for the last place. They send the same row, so it doesn't matter who wins."""
    for n in range(room - 1):
        ok("POST", path, body_for(n))
    with ThreadPoolExecutor(4) as pool:
        statuses = Counter(pool.map(lambda _: call("POST", path, body_for(room - 1))[0], range(4)))
    assert statuses == {201: 1, 409: 3}, statuses
    check_over_quota(call("POST", path, body_for(room)), what)


def seed_stoppages(contract, captain, engineer):
    """Each lasts 30 minutes and starts 20 after the last, which makes two lines of each."""
    run_sql(f"""
        insert into stoppage (contract_id, kind, starts_at, ends_at, note, logged_by, status)
        select {id_of(contract)}, (array['passing_ship', 'breakdown', 'rough_water'])[n % 3 + 1],
          timestamptz '2020-01-01Z' + n * interval '20 min',
          timestamptz '2020-01-01Z' + n * interval '20 min' + interval '30 min',
          repeat('x', 2000), {captain}, 'accepted'
        from generate_series(0, {SEEDED - 1}) n;
        insert into decision (stoppage_id, status, decided_by)
        select id, 'accepted', {engineer} from stoppage;
        analyze stoppage, decision""")


def nth_day(n):
    return {"through": str(date(2019, 12, 31) + timedelta(n))}


def check_last_certificates(contract, token, award):
    """The first 998 were issued before any stoppage was logged, so the next corrects most of them."""
    path = f"{contract}/certificates"
    draft = ok("GET", f"{contract}/draft-certificate?through=2023-01-31")
    began = time.monotonic()
    issued = ok("POST", path, {"through": "2023-01-31"}, token)
    print(f"{len(issued['corrections'])} corrections in {time.monotonic() - began:.1f} s")
    assert draft.items() < issued.items() and issued["number"] == 999
    assert issued["to_date"] == award and issued["net"].items() < award.items()
    assert len(issued["corrections"]) == -(-award["stopped_minutes"]["total"] // 1440)
    assert sum(change["waiting_pay"] for change in issued["corrections"]) == award["waiting_pay"]

    # With every stoppage listed, the reply is too large to be kept with its idempotency key.
    run_sql(f"""
        insert into decision (stoppage_id, status, reason, decided_by)
        select id, 'disputed', 'No.', {issued["issued_by"]} from stoppage;
        update stoppage set status = 'disputed'""")

    def issue_last(key):
        return call("POST", path, {"through": "2023-02-28"}, token, key)

    with ThreadPoolExecutor(4) as pool:
        replies = dict(zip("abcd", pool.map(issue_last, "abcd")))
    statuses = Counter(status for status, _ in replies.values())
    assert statuses == {201: 1, 409: 3}, statuses
    last = ok("GET", f"{path}/1000")
    winner = next(key for key, reply in replies.items() if reply == (201, last))
    assert issue_last(winner) == (201, last)
    assert len(last["disputed"]["stoppages"]) == 50_000
    assert last["net"]["waiting_pay"] == -award["waiting_pay"]

    check_over_quota(call("POST", path, {"through": "2023-03-31"}, token), "certificates")
    for through, status in [("2023-03-31", 409), ("2999-12-31", 400)]:
        assert call("POST", path, {"through": through}, token)[0] == status
        assert call("GET", f"{contract}/draft-certificate?through={through}")[0] == status


def check():
    terms = {
        "precedence": ["port", "weather", "contractor"],
        "port_pay_per_hour": 600,
        "port_earns_time": True,
        "weather_pay_per_hour": 0,
        "weather_earns_time": False,
    }
    contract = add_contract(terms=terms)
    captains = [add_person(contract, "captain") for _ in range(4)]
    engineer, engineer_token = add_person(contract, "engineer")

    fill_until_refused(f"{contract}/terms", 199, "amendments", lambda n: {
        "effective_on": str(date(2020, 1, 2) + timedelta(3 * n)), "terms": terms,
    })

    # Every other day after the agreed date is closed.
    def season(n):
        day = str(date(2030, 1, 1) + timedelta(2 * n))
        return {"name": "Herring", "first_day": day, "last_day": day}

    fill_until_refused(f"{contract}/closed-seasons", 1000, "closed seasons", season)
    for n in range(1, 999):
        ok("POST", f"{contract}/certificates", nth_day(n), engineer_token)
    seed_stoppages(contract, captains[0][0], engineer)

    swell = {"kind": "rough_water", "starts_at": "2023-01-01T00:00:00Z", "ends_at": "2023-01-01T01:00:00Z"}
    with ThreadPoolExecutor(len(captains)) as pool:
        statuses = Counter(pool.map(
            lambda n: call("POST", f"{contract}/stoppages", swell, captains[n % 4][1])[0], range(30)
        ))
    assert statuses == {201: 20, 409: 10}, statuses
    check_over_quota(call("POST", f"{contract}/stoppages", swell, captains[0][1]), "stoppages")

    began = time.monotonic()
    statement = ok("GET", f"{contract}/statement", token=engineer_token)
    print(f"{len(statement['lines'])} lines in {time.monotonic() - began:.1f} s")

    # A ship prevails for all of its 30 minutes, and a breakdown overlaps the last 10 of them.
    ships, award = SEEDED // 3, statement["award"]
    assert award["stopped_minutes"]["total"] == SEEDED * 20 + 10
    assert sum(line["minutes"] for line in statement["lines"]) == SEEDED * 20 + 10
    assert award["extra_minutes"] == ships * 30
    assert award["waiting_pay"] == ships * 20 * 10
    open_days = -(-ships * 30 // 1440)
    assert award["completion_date"] == str(date(2029, 12, 31) + timedelta(2 * open_days))
    assert len(statement["pending"]["stoppages"]) == 20
    check_last_certificates(contract, engineer_token, award)


with_server(check)
