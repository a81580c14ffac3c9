# Who Pays for Dredging Delays

A dredger is a vessel that digs mud out of a harbor's channels. A port hires it from a contractor, and it costs money even while it stands still for a passing ship, rough water or a breakdown. The two sides argue over those delays, because the cause decides whether the port pays for the wait and whether the contractor gets longer to finish. Often two causes overlap, and extra time is no use in a closed season, when digging is barred to protect fish.

This is an HTTP service on Postgres that settles those questions. The contractor's captains log stoppages, and the port's engineer accepts or disputes them. The service assigns each stopped minute to the port, the contractor or the weather, and returns a statement with the waiting pay and a deadline that skips closed seasons. The engineer then issues numbered payment certificates, which never change. The service's own staff, who take neither side, enter the contracts and their people.

[What's checked](#whats-checked) says what is proved and what is only tested. NOTES.md has the rules that must always hold, and the finer points that this page leaves out.

## Running it

You need Stet, and Postgres 14 or later. These commands build the program, start it on a development database, and wait until it answers at http://127.0.0.1:8080.

    stet build
    export ADMIN_TOKEN=$(openssl rand -hex 16)
    kit/bin/with-database tmp/main > server.log 2>&1 &
    curl -sf --retry 60 --retry-delay 1 --retry-connrefused -o /dev/null 127.0.0.1:8080/healthz

If it doesn't start, server.log says why. `kill $!` stops it.

## An example

Run this in the same shell, with curl 7.82 or later and jq. First, staff enter a contract, its closed season and its people.

```sh
call() { curl -s "127.0.0.1:8080$3" -X "$2" -H "Authorization: Bearer $1" ${4:+--json "$4"}; }

job=/contracts/$(call $ADMIN_TOKEN POST /contracts '{
  "name": "North channel", "currency": "USD", "time_zone": "America/Los_Angeles",
  "starts_on": "2026-01-01", "due_on": "2026-03-31",
  "terms": {"precedence": ["contractor", "weather", "port"],
            "port_pay_per_hour": 1200, "port_earns_time": true,
            "weather_pay_per_hour": 0, "weather_earns_time": true}}' | jq .id)
call $ADMIN_TOKEN POST $job/closed-seasons \
  '{"name": "Salmon run", "first_day": "2026-04-01", "last_day": "2026-06-30"}' > /dev/null

hire() {
  id=$(call $ADMIN_TOKEN POST /accounts "{\"name\": \"$1\", \"role\": \"member\"}" | jq .id)
  call $ADMIN_TOKEN PUT $job/seats/$id "{\"post\": \"$2\"}"
  call $ADMIN_TOKEN POST /accounts/$id/token | jq -r .token
}
captain=$(hire Ann captain) engineer=$(hire Bo engineer)
```

The dredger waits four hours for a ship, and is broken down for half an hour of that. The captain logs both, the engineer accepts them, and the captain reads the award in the statement.

```sh
ship=$(call $captain POST $job/stoppages '{"kind": "passing_ship",
  "starts_at": "2026-01-10T08:00:00-08:00", "ends_at": "2026-01-10T12:00:00-08:00"}' | jq .id)
pump=$(call $captain POST $job/stoppages '{"kind": "breakdown", "note": "Pump seal",
  "starts_at": "2026-01-10T09:00:00-08:00", "ends_at": "2026-01-10T09:30:00-08:00"}' | jq .id)
call $engineer POST $job/stoppages/$ship/accept > /dev/null
call $engineer POST $job/stoppages/$pump/accept > /dev/null
call $captain GET $job/statement | jq .award
```

```json
{
  "stopped_minutes": {
    "port": 210,
    "contractor": 30,
    "weather": 0,
    "total": 240
  },
  "waiting_pay": 4200,
  "extra_minutes": 210,
  "deadline": "2026-07-01T10:30:00Z",
  "completion_date": "2026-07-01"
}
```

The port pays for three and a half hours, and that much extra time moves the deadline past the salmon run. The service writes money with two decimal places, which jq also shows from version 1.7.

The engineer certifies January. A certificate's `net` is what it awards.

```sh
call $engineer POST $job/certificates '{"through": "2026-01-31"}' | jq -c '{number, pay: .net.waiting_pay}'
```

```json
{"number":1,"pay":4200}
```

Then another half hour of breakdown comes to light. The engineer accepts whatever is pending, and checks the `net` in February's draft.

```sh
winch=$(call $captain POST $job/stoppages '{"kind": "breakdown", "note": "Winch",
  "starts_at": "2026-01-10T11:00:00-08:00", "ends_at": "2026-01-10T11:30:00-08:00"}' | jq .id)
call $engineer POST $job/accept-pending "{\"through\": \"2026-02-28\", \"last_id\": $winch}" > /dev/null
call $engineer GET "$job/draft-certificate?through=2026-02-28" | jq -c '.net | {waiting_pay, extra_minutes}'
```

```json
{"waiting_pay":-600,"extra_minutes":-30}
```

Certificate 1 stays as it was. February had no stoppages, so certificate 2 just takes back what that half hour earned, as a correction to certificate 1.

```sh
call $engineer POST $job/certificates '{"through": "2026-02-28"}' |
  jq -c '{number, pay: .net.waiting_pay, corrections: [.corrections[] | {number, waiting_pay}]}'
```

```json
{"number":2,"pay":-600,"corrections":[{"number":1,"waiting_pay":-600}]}
```

## Routes

Send `Authorization: Bearer TOKEN`. `ADMIN_TOKEN` signs in as account 1, which is staff, and nothing else does. Below, `…` is `/contracts/:id`. Its `GET` routes are open to staff and to anyone with a seat on that contract, and others get 404.

| Route | Who | Body |
|-|-|-|
| `POST /accounts` | staff | `name`, and a `role` of `member` or `staff` |
| `GET /accounts` | staff | None. It lists each account's `id`, `name` and `role` in order of id, and is paged like the lists below |
| `POST /accounts/:id/token` | staff | None. The last token that it issued for the account stops working. For account 1 it gets 409 |
| `POST /contracts` | staff | `name`, `currency`, `time_zone`, `starts_on`, `due_on`, `terms` |
| `PUT …/seats/:account` | staff | A `post` of `captain` or `engineer` |
| `DELETE …/seats/:account` | staff | None |
| `POST …/terms` | staff | `effective_on`, `terms` |
| `POST …/closed-seasons` | staff | `name`, `first_day`, `last_day` |
| `POST …/closed-seasons/:id/cancel` | staff | None |
| `POST …/stoppages` | captain | A `kind` of `breakdown`, `passing_ship` or `rough_water`, `starts_at`, `ends_at`, and an optional `note` |
| `POST …/stoppages/:id/accept` | engineer | None |
| `POST …/stoppages/:id/dispute` | engineer | `reason` |
| `POST …/stoppages/:id/withdraw` | engineer for a breakdown, and otherwise captain | None |
| `POST …/accept-pending` | engineer | `through`, and an optional `last_id` |
| `POST …/certificates` | engineer | `through` |
| `GET …/certificates/:number`, `…/draft-certificate?through=DAY` | | |
| `GET …`, `…/terms`, `…/closed-seasons`, `…/stoppages/:id`, `…/statement` | | |
| `GET /contracts`, `…/seats`, `…/stoppages`, `…/stoppages/:id/decisions`, `…/certificates` | | Paged: pass a reply's `next` as `?after=`. Stoppages also take `?status=` |
| `GET /healthz` | anyone | |

A write gets 400, and changes nothing, if its URL has a parameter, or its body has a name that isn't listed. Where no body is listed, anything but no body or `{}` gets 400. Someone who may not use the route still gets 401, 403 or 404.

A write that's sent again with the same `Idempotency-Key` header isn't done twice. A token is only shown once, so a repeat of that request gets 409. If the reply was lost, ask again under a new key.

## Certifying a month

1. Read `GET …/draft-certificate?through=2026-01-31`, and note the highest id in its `pending` list.
2. Dispute the stoppages that are wrong.
3. Accept the rest with `POST …/accept-pending`, passing that id, as in `{"through": "2026-01-31", "last_id": 412}`.
4. Read the draft again, and check its `net`. If that's wrong, dispute the stoppages behind it, and repeat this step.
5. Issue the certificate with `POST …/certificates`.

Don't skip step 4, since `last_id` only keeps out newer stoppages. A captain can still withdraw an older one, and that can raise the pay above the first draft's `if_accepted`. If rough water that earns no pay overlaps a ship, withdrawing it gives those minutes to the port. But nothing that captains do after step 4 raises the pay or the extra minutes in `net`. Another engineer's decisions still can, as can a change to the terms or the closed seasons.

Step 3 accepts the pending stoppages that begin before the end of `through`, each one whole, even if it runs past then. It leaves alone those with an id above `last_id`, which needn't be a stoppage's. Without `last_id`, it also accepts what was logged after the draft was read. The reply lists the ids, lowest first, as in `{"accepted": [409, 410, 412]}`, and the list may be empty. Each gets its own decision under the engineer's account, and can be disputed later.

Nobody accepts a stoppage that they logged. So if the engineer used to be a captain, theirs stay pending for another engineer.

`through` may be a day that's already certified, or one that hasn't ended. One that's missing, isn't a date or is before `starts_on` gets 400, as does a `last_id` that isn't a whole number.

Accepting 3,000 takes about a second. A full contract's 50,000 take about 15 s only while nobody else writes: about that many have taken 13 to 21 s alone, and 94 s with a captain logging. Other writes may have to wait meanwhile, and a request that keeps conflicting with them can get 503.

## Correcting a stoppage

A stoppage is never edited. To correct a passing ship or rough water, the captain logs the right one and withdraws the wrong one, which the engineer has to dispute first if it was accepted.

A breakdown stops waiting pay from when it's logged, even while it's pending or disputed, and a captain can't take it back. If one is wrong:

1. The captain logs the right one.
2. The engineer disputes the wrong one, and then withdraws it. Until then, both stop pay.

The withdrawal is final, and is listed among the stoppage's decisions under the engineer's account. Nobody withdraws a breakdown that they logged, so if its captain has since become an engineer, another engineer has to.

## Shutting someone out

1. If they knew `ADMIN_TOKEN`, change it, and restart every copy of the service. Wait until the old processes have exited, since they finish the requests that they've begun.
2. List the accounts with `GET /accounts`, following `next` to the end. Look for any that they added.
3. Replace each token that they could have seen with `POST /accounts/:id/token`, starting with their own and the other staff's. Staff can issue anyone's token, so for someone on the staff that's every account but 1. Hand the new tokens only to those who should have them.

Once a replacement is answered, nothing more is saved with the old token. A write that's still arriving, or waiting its turn, gets 401 and changes nothing. If one is already running in the database, the replacement waits for it, so it can be slow behind a large `accept-pending`. Send it again if it fails.

Until their last staff token is replaced, they can still add accounts and issue tokens. So afterward, list the accounts again and try each new token. If there's a new account, or a token gets 401, go back to step 2.

## The statement

- A breakdown is the contractor's, a passing ship is the port's, and rough water is the weather's. Where accepted stoppages overlap, the minute goes to the cause that's first in the `precedence` of the terms then in force.
- The terms give the port's and the weather's minutes an hourly rate, and say whether they earn extra time. The contractor's own minutes earn nothing. A minute earns no pay while the vessel is broken down, whoever it goes to, and earns nothing in a closed season.
- `lines` shows each run of minutes with its `cause`, the other causes that it `overlaps`, its terms, and what it earned. `award` adds them up, and rounds pay once, with half a cent going up.
- The work is first due at the end of `due_on`. The `deadline` moves on from there by the extra minutes, skipping closed seasons. `completion_date` is the port's day that has the last minute before it.
- `disputed` and `pending` each list their `stoppages`, which aren't in `lines`. Their `if_accepted` is what the whole award would be if those were accepted too. That can be less than `award`, when their cause comes first and earns less.
- `certified` is the sum of every certificate's `net`, and `uncertified` is `award` less that.

## Certificates

A certificate is worked out from the record as it stands at the moment of issue, and locks nothing. Its *figures* are `stopped_minutes`, `waiting_pay` and `extra_minutes`, as in an award.

- It has a `number`, `issued_by` and `issued_at`, and covers the port's days `from` to `through`. `from` is the day after the last certificate's `through`, or `starts_on`.
- `to_date` is the award for the stopped minutes before the end of `through`. Its deadline skips later closed seasons too.
- `period` is the figures for its own days, with their pay rounded once.
- `corrections` has the `number` of each earlier certificate whose days are now worth something else. Beside it is what its `period` would be now, less that as issued and all earlier corrections to it.
- `net` is what it awards: its `to_date` less the last certificate's. Negative pay is owed back to the port, and negative minutes are taken back. `rounding` is the pay in `net`, less that in `period` and `corrections`.
- `disputed` and `pending` list the stoppages that begin before the end of `through`, whole. Each `if_accepted` is what `to_date` would be.

A `through` that's before `starts_on`, or hasn't ended at the port, gets 400. Otherwise, one that's already certified gets 409, as does a contract's 1,001st certificate. A draft shows what issuing would give now, without `issued_by` and `issued_at`. It saves and reserves nothing, so if the record changes, the certificate differs from it. The list has each certificate's `number`, `from`, `through` and `net`.

## What's checked

Most of the arithmetic is proved, for any stoppages, terms and closed seasons. What's saved, and who may call, isn't proved. The numbers below are those of the rules in NOTES.md, and what the database refuses is checked at each commit, from any route or program.

1. **Each stopped minute has one cause.** It's proved that every minute of an accepted stoppage is in exactly one line, and that its cause and what it earns follow the terms then in force. The award is proved to be the sum of those minutes, with pay within half a cent.
2. **A breakdown earns no pay.** It's proved that no line earns pay during a breakdown that hasn't been withdrawn. That captains can't get one paid is only tested, by having them send every route that writes.
3. **Extra time skips closed seasons.** It's proved that nothing is earned in a closed season, and that each deadline leaves exactly its extra minutes of digging time.
4. **Disputed and pending stoppages are shown apart.** It's proved that they earn nothing, that a statement lists just their ids, and that accepting them all gives exactly their `if_accepted`.
5. **Each side does only its own job.** This is only tested, by trying every route as each kind of caller. The database also refuses to let anyone accept or dispute a stoppage that they logged, or withdraw a breakdown that they logged.
6. **Nothing is rewritten.** The database refuses to change or delete a contract, its terms, a stoppage, a decision, a closed season or a certificate, except to cancel a season or to give a stoppage the status of its last decision. It also refuses a decision that can't follow the last one. The table of allowed decisions is proved never to bring back a withdrawn stoppage, but that the routes follow it is only tested.
7. **Outsiders see and change nothing.** This is only tested. Outsiders, and people who have left, try every route, and an outsider's replies are compared when a contract's record differs.
8. **Nothing is paid twice or lost.** It's proved of the arithmetic that a certificate's `net` and the earlier ones add up exactly to its `to_date`, and that its `period` and its corrections follow from what their minutes are worth. The database refuses a certificate whose number or first day doesn't follow the last. Engineers who issue at once are only tested.
9. **Captains can't raise a draft's `net`.** This is proved of the arithmetic, and only tested through the routes.
10. **`accept-pending` overturns and doubles nothing.** This is only tested, against a slow model and in races with other decisions.
11. **A replaced token is of no use.** This is only tested, on every route that writes and with slow requests at drawn times. The database also refuses to store a token for account 1.
12. **A write ignores nothing.** This is only tested, on every route that writes.

The proofs leave out the code around the arithmetic. Those parts are only tested, mostly by comparing drawn contracts with a model that goes minute by minute, around eight kinds of change of the clocks:

- The proofs don't cover reading the rows, turning their times into minutes, handing those to the proved code, or writing the JSON.
- They don't say when the port's days begin and end, which cause each kind of stoppage belongs to, or which minute `completion_date` is taken from. Nor do they cover a line's `overlaps`, or anything about a listed stoppage but its id.
- For a certificate, they don't cover where its days end, when the work was first due, what the earlier ones covered and billed, its `rounding`, or copying its figures and lists into the reply.

Retries, upgrades, the quotas, the database's query plans and the example above are only tested too. A statement isn't proved always to be returned: it checks that the contract has terms and that its sums are in range, and fails with 500 if not. The database's rules trust the ids, so SQL that's written by hand could still renumber a pending stoppage or a season that it cancels, or add a decision ahead of earlier ones.

To run all the checks, use `stet prove --thorough` and then `stet test --thorough --scripts`.

## In production

Run the program by itself, with `DATABASE_URL` set and an `ADMIN_TOKEN` of at least 16 bytes. `HOST` and `PORT` say where it listens, and `HOSTS` lists the names that it answers to. It migrates the database when it starts.

If you're upgrading from a build that let captains withdraw breakdowns, stop every copy of that first. It won't start on a migrated database, but one that's already running goes on.
