#!/usr/bin/env python3
"""Accepts 30,000 stoppages on a new database, and again on one where a single stoppage was argued
over. It compares how much Postgres read, since the times depend on what else is running."""
import time

from service import add_contract, add_person, add_ships, ok, run_sql, with_server

SHIPS = 30_000


def argue(contract, captain, engineer):
    ship = {"kind": "passing_ship", "starts_at": "2026-01-10T08:00:00Z", "ends_at": "2026-01-10T12:00:00Z"}
    stoppage = f"{contract}/stoppages/{ok('POST', f'{contract}/stoppages', ship, captain)['id']}"
    for _ in range(30):
        ok("POST", f"{stoppage}/dispute", {"reason": "No."}, engineer)
        ok("POST", f"{stoppage}/accept", None, engineer)
    run_sql("analyze stoppage, decision")


def accept_backlog(is_argued):
    contract = add_contract("2026-01-01", "2026-03-31")
    (ann, captain), (_, engineer) = add_person(contract, "captain"), add_person(contract, "engineer")
    if is_argued:
        argue(contract, captain, engineer)

    # The argued stoppage has id 1.
    ids = range(2, 2 + SHIPS)
    add_ships(contract, ann, ids, "2026-02-01")
    began = time.monotonic()
    reply = ok("POST", f"{contract}/accept-pending", {"through": "2026-12-31"}, engineer)
    print(f"{SHIPS} accepted in {time.monotonic() - began:.1f} s")
    assert reply["accepted"] == list(ids)


def pages_read_to_accept(is_argued):
    run_sql("set client_min_messages = warning; drop schema public cascade; create schema public")
    with_server(lambda: accept_backlog(is_argued))

    # A connection's counts are published a little after it closes.
    for _ in range(300):
        pages = run_sql(f"""
            select sum(heap_blks_hit + heap_blks_read + idx_blks_hit + idx_blks_read)
            from pg_statio_user_tables
            having (select n_tup_ins from pg_stat_user_tables where relname = 'decision') >= {SHIPS}""")
        if pages:
            return int(pages[0])
        time.sleep(0.1)
    raise SystemExit("Postgres didn't publish its counts")


plain, argued = pages_read_to_accept(False), pages_read_to_accept(True)
print(f"{plain} pages read, and {argued} after the argument")

# Scanning a fifth more pages would about double the time.
assert argued <= 1.2 * plain
