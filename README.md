# Who Pays for Dredging Delays

A dredger is a vessel that digs mud out of a harbor's channels. A port hires it from a contractor, and it costs money even while it stands still for a passing ship, rough water or a breakdown. The two sides argue over those delays, because the cause decides whether the port pays for the wait and whether the contractor gets longer to finish. Often two causes overlap, and extra time is no use in a closed season, when digging is barred to protect fish.

This is an HTTP service on Postgres that settles those questions. The contractor's captains log stoppages, and the port's engineer accepts or disputes them. The service assigns each stopped minute to the port, the contractor or the weather, and returns a statement with the waiting pay and a deadline that skips closed seasons. The engineer then issues numbered payment certificates, which never change. The service's own staff, who take neither side, enter the contracts and their people.

[What's checked](#whats-checked) says what is proved and what is only tested. NOTES.md has the rules that must always hold, and the finer points that this page leaves out.

## Running it

You need Stet, and Postgres 14 or later. These commands build the program, start it on a development database, and wait until it answers at http://127.0.0.1:8080.

    stet build
    export ADMIN_TOKEN=$(openssl rand -hex 16)
    kit/bin/with-database tmp/main > server.log 2>&1 &
    curl -sf --retry 60 --retry-delay 1 --retry-connrefused -o /dev/null 127.0.0.1:8080/healthz

If it doesn't start, server.log says why. `kill $!` stops it.

## An example

Run this in the same shell, with curl 7.82 or later and jq. First, staff enter a contract, its closed season and its people.

```sh
call() { curl -s "127.0.0.1:8080$3" -X "$2" -H "Authorization: Bearer $1" ${4:+--json "$4"}; }

job=/contracts/$(call $ADMIN_TOKEN POST /contracts '{
  "name": "North channel", "currency": "USD", "time_zone": "America/Los_Angeles",
  "starts_on": "2026-01-01", "due_on": "2026-03-31",
  "terms": {"precedence": ["contractor", "weather", "port"],
            "port_pay_per_hour": 1200, "port_earns_time": true,
            "weather_pay_per_hour": 0, "weather_earns_time": true}}' | jq .id)
call $ADMIN_TOKEN POST $job/closed-seasons \
  '{"name": "Salmon run", "first_day": "2026-04-01", "last_day": "2026-06-30"}' > /dev/null

hire() {
  id=$(call $ADMIN_TOKEN POST /accounts "{\"name\": \"$1\", \"role\": \"member\"}" | jq .id)
  call $ADMIN_TOKEN PUT $job/seats/$id "{\"post\": \"$2\"}"
  call $ADMIN_TOKEN POST /accounts/$id/token | jq -r .token
}
captain=$(hire Ann captain) engineer=$(hire Bo engineer)
```

The dredger waits four hours for a ship, and is broken down for half an hour of that. The captain logs both, the engineer accepts them, and the captain reads the award in the statement.

```sh
ship=$(call $captain POST $job/stoppages '{"kind": "passing_ship",
  "starts_at": "2026-01-10T08:00:00-08:00", "ends_at": "2026-01-10T12:00:00-08:00"}' | jq .id)
pump=$(call $captain POST $job/stoppages '{"kind": "breakdown", "note": "Pump seal",
  "starts_at": "2026-01-10T09:00:00-08:00", "ends_at": "2026-01-10T09:30:00-08:00"}' | jq .id)
call $engineer POST $job/stoppages/$ship/accept > /dev/null
call $engineer POST $job/stoppages/$pump/accept > /dev/null
call $captain GET $job/statement | jq .award
```

```json
{
  "stopped_minutes": {
    "port": 210,
    "contractor": 30,
    "weather": 0,
    "total": 240
  },
  "waiting_pay": 4200,
  "extra_minutes": 210,
  "deadline": "2026-07-01T10:30:00Z",
  "completion_date": "2026-07-01"
}
```

The port pays for three and a half hours, and that much extra time moves the deadline past the salmon run. The service writes money with two decimal places, which jq also shows from version 1.7.

The engineer certifies January. A certificate's `net` is what it awards.

```sh
call $engineer POST $job/certificates '{"through": "2026-01-31"}' | jq -c '{number, pay: .net.waiting_pay}'
```

```json
{"number":1,"pay":4200}
```

Then another half hour of breakdown comes to light. The engineer accepts whatever is pending, and checks the `net` in February's draft.

```sh
winch=$(call $captain POST $job/stoppages '{"kind": "breakdown", "note": "Winch",
  "starts_at": "2026-01-10T11:00:00-08:00", "ends_at": "2026-01-10T11:30:00-08:00"}' | jq .id)
call $engineer POST $job/accept-pending "{\"through\": \"2026-02-28\", \"last_id\": $winch}" > /dev/null
call $engineer GET "$job/draft-certificate?through=2026-02-28" | jq -c '.net | {waiting_pay, extra_minutes}'
```

```json
{"waiting_pay":-600,"extra_minutes":-30}
```

Certificate 1 stays as it was. February had no stoppages, so certificate 2 just takes back what that half hour earned, as a correction to certificate 1.

```sh
call $engineer POST $job/certificates '{"through": "2026-02-28"}' |
  jq -c '{number, pay: .net.waiting_pay, corrections: [.corrections[] | {number, waiting_pay}]}'
```

```json
{"number":2,"pay":-600,"corrections":[{"number":1,"waiting_pay":-600}]}
```

## Routes

Send `Authorization: Bearer TOKEN`. `ADMIN_TOKEN` signs in as account 1, which is staff, and nothing else does. Below, `…` is `/contracts/:id`. Its `GET` routes are open to staff and to anyone with a seat on that contract, and others get 404.

| Route | Who | Body |
|-|-|-|
| `POST /accounts` | staff | `name`, and a `role` of `member` or `staff` |
| `GET /accounts` | staff | None. It lists each account's `id`, `name` and `role` in order of id, and is paged like the lists below |
| `POST /accounts/:id/token` | staff | None. The last token that it issued for the account stops working. For account 1 it gets 409 |
| `POST /contracts` | staff | `name`, `currency`, `time_zone`, `starts_on`, `due_on`, `terms` |
| `PUT …/seats/:account` | staff | A `post` of `captain` or `engineer` |
| `DELETE …/seats/:account` | staff | None |
| `POST …/terms` | staff | `effective_on`, `terms` |
| `POST …/closed-seasons` | staff | `name`, `first_day`, `last_day` |
| `POST …/closed-seasons/:id/cancel` | staff | None |
| `POST …/stoppages` | captain | A `kind` of `breakdown`, `passing_ship` or `rough_water`, `starts_at`, `ends_at`, and an optional `note` |
| `POST …/stoppages/:id/accept` | engineer | None |
| `POST …/stoppages/:id/dispute` | engineer | `reason` |
| `POST …/stoppages/:id/withdraw` | engineer for a breakdown, and otherwise captain | None |
| `POST …/accept-pending` | engineer | `through`, and an optional `last_id` |
| `POST …/certificates` | engineer | `through` |
| `GET …/certificates/:number`, `…/draft-certificate?through=DAY` | | |
| `GET …`, `…/terms`, `…/closed-seasons`, `…/stoppages/:id`, `…/statement` | | |
| `GET /contracts`, `…/seats`, `…/stoppages`, `…/stoppages/:id/decisions`, `…/certificates` | | Paged: pass a reply's `next` as `?after=`. Stoppages also take `?status=` |
| `GET /healthz` | anyone | |

A write gets 400, and changes nothing, if its URL has a parameter, or its body has a name that isn't listed. Where no body is listed, anything but no body or `{}` gets 400. Someone who may not use the route still gets 401, 403 or 404.

A write that's sent again with the same `Idempotency-Key` header isn't done twice. A token is only shown once, so a repeat of that request gets 409. If the reply was lost, ask again under a new key.

## Certifying a month

1. Read `GET …/draft-certificate?through=2026-01-31`, and note the highest id in its `pending` list.
2. Dispute the stoppages that are wrong.
3. Accept the rest with `POST …/accept-pending`, passing that id, as in `{"through": "2026-01-31", "last_id": 412}`.
4. Read the draft again, and check its `net`. If that's wrong, dispute the stoppages behind it, and repeat this step.
5. Issue the certificate with `POST …/certificates`.

Don't skip step 4, since `last_id` only keeps out newer stoppages. A captain can still withdraw an older one, and that can raise the pay above the first draft's `if_accepted`. If rough water that earns no pay overlaps a ship, withdrawing it gives those minutes to the port. But nothing that captains do after step 4 raises the pay or the extra minutes in `net`. Another engineer's decisions still can, as can a change to the terms or the closed seasons.

Step 3 accepts the pending stoppages that begin before the end of `through`, each one whole, even if it runs past then. It leaves alone those with an id above `last_id`, which needn't be a stoppage's. Without `last_id`, it also accepts what was logged after the draft was read. The reply lists the ids, lowest first, as in `{"accepted": [409, 410, 412]}`, and the list may be empty. Each gets its own decision under the engineer's account, and can be disputed later.

Nobody accepts a stoppage that they logged. So if the engineer used to be a captain, theirs stay pending for another engineer.

`through` may be a day that's already certified, or one that hasn't ended. One that's missing, isn't a date or is before `starts_on` gets 400, as does a `last_id` that isn't a whole number.

Accepting 3,000 takes about a second. A full contract's 50,000 take about 15 s only while nobody else writes: about that many have taken 13 to 21 s alone, and 94 s with a captain logging. Other writes may have to wait meanwhile, and a request that keeps conflicting with them can get 503.

## Correcting a stoppage

A stoppage is never edited. To correct a passing ship or rough water, the captain logs the right one and withdraws the wrong one, which the engineer has to dispute first if it was accepted.

A breakdown stops waiting pay from when it's logged, even while it's pending or disputed, and a captain can't take it back. If one is wrong:

1. The captain logs the right one.
2. The engineer disputes the wrong one, and then withdraws it. Until then, both stop pay.

The withdrawal is final, and is listed among the stoppage's decisions under the engineer's account. Nobody withdraws a breakdown that they logged, so if its captain has since become an engineer, another engineer has to.

## Shutting someone out

1. If they knew `ADMIN_TOKEN`, change it, and restart every copy of the service. Wait until the old processes have exited, since they finish the requests that they've begun.
2. List the accounts with `GET /accounts`, following `next` to the end. Look for any that they added.
3. Replace each token that they could have seen with `POST /accounts/:id/token`, starting with their own and the other staff's. Staff can issue anyone's token, so for someone on the staff that's every account but 1. Hand the new tokens only to those who should have them.

Once a replacement is answered, nothing more is saved with the old token. A write that's still arriving, or waiting its turn, gets 401 and changes nothing. If one is already running in the database, the replacement waits for it, so it can be slow behind a large `accept-pending`. Send it again if it fails.

Until their last staff token is replaced, they can still add accounts and issue tokens. So afterward, list the accounts again and try each new token. If there's a new account, or a token gets 401, go back to step 2.

## The statement

- A breakdown is the contractor's, a passing ship is the port's, and rough water is the weather's. Where accepted stoppages overlap, the minute goes to the cause that's first in the `precedence` of the terms then in force.
- The terms give the port's and the weather's minutes an hourly rate, and say whether they earn extra time. The contractor's own minutes earn nothing. A minute earns no pay while the vessel is broken down, whoever it goes to, and earns nothing in a closed season.
- `lines` shows each run of minutes with its `cause`, the other causes that it `overlaps`, its terms, and what it earned. `award` adds them up, and rounds pay once, with half a cent going up.
- The work is first due at the end of `due_on`. The `deadline` moves on from there by the extra minutes, skipping closed seasons. `completion_date` is the port's day that has the last minute before it.
- `disputed` and `pending` each list their `stoppages`, which aren't in `lines`. Their `if_accepted` is what the whole award would be if those were accepted too. That can be less than `award`, when their cause comes first and earns less.
- `certified` is the sum of every certificate's `net`, and `uncertified` is `award` less that.

## Certificates

A certificate is worked out from the record as it stands at the moment of issue, and locks nothing. Its *figures* are `stopped_minutes`, `waiting_pay` and `extra_minutes`, as in an award.

- It has a `number`, `issued_by` and `issued_at`, and covers the port's days `from` to `through`. `from` is the day after the last certificate's `through`, or `starts_on`.
- `to_date` is the award for the stopped minutes before the end of `through`. Its deadline skips later closed seasons too.
- `period` is the figures for its own days, with their pay rounded once.
- `corrections` has the `number` of each earlier certificate whose days are now worth something else. Beside it is what its `period` would be now, less that as issued and all earlier corrections to it.
- `net` is what it awards: its `to_date` less the last certificate's. Negative pay is owed back to the port, and negative minutes are taken back. `rounding` is the pay in `net`, less that in `period` and `corrections`.
- `disputed` and `pending` list the stoppages that begin before the end of `through`, whole. Each `if_accepted` is what `to_date` would be.

A `through` that's before `starts_on`, or hasn't ended at the port, gets 400. Otherwise, one that's already certified gets 409, as does a contract's 1,001st certificate. A draft shows what issuing would give now, without `issued_by` and `issued_at`. It saves and reserves nothing, so if the record changes, the certificate differs from it. The list has each certificate's `number`, `from`, `through` and `net`.

## What's checked

### Proved

These hold for any stoppages, terms and closed seasons.

In a statement:

- Every minute of an accepted stoppage is in exactly one line, and no other minute is in any. Its cause and what it earns follow the terms in force in that minute.
- The terms in force are those with the latest day that has begun, and of those the last recorded, in whatever order the rows were read.
- A minute is closed exactly when it's in a season that hasn't been canceled.
- No line earns pay during a breakdown that hasn't been withdrawn, or earns anything in a closed season or for the contractor's own minutes.
- The award and both `if_accepted` figures are the sum of what each minute is worth, with pay within half a cent of the exact sum. The award is also the sum of the lines.
- Each deadline leaves exactly its extra minutes of digging time, and is no later than that takes. With no extra minutes it stays at the end of `due_on`, even in a closed season.
- If all the disputed stoppages are accepted and nothing else changes, the award becomes exactly their `if_accepted`. The same goes for the pending ones.
- The disputed and the pending lists have the ids of exactly the stoppages with that status.
- `certified` is the sum of the certificates' nets, and with `uncertified` it adds up to the award.

In the arithmetic behind a certificate:

- `to_date` and both `if_accepted` figures are the sum of what each minute before the certificate's end is worth, with deadlines as above.
- If its disputed stoppages are accepted and nothing else changes, `to_date` becomes exactly their `if_accepted`. The same goes for the pending ones.
- Its `net` and all the earlier ones add up exactly to its `to_date`, whatever those covered or awarded.
- If stoppages are logged, and ships or rough water are withdrawn as the table of decisions allows, and nothing else changes, the pay in its `net` doesn't rise and its extra minutes stay the same.
- Its `period` is what its own minutes are worth.
- An earlier certificate has a correction exactly when its minutes are now worth more or less than was billed for them. The correction is that difference. Each appears once, in order.

In the table of allowed decisions:

- A withdrawn stoppage never comes back.
- An accepted stoppage or a pending breakdown has to be disputed before it can be withdrawn.

**Where the proofs stop.** They don't cover:

- reading the rows, turning a stoppage's times into minutes, handing those on to the proved code, or writing the JSON
- when each of the port's days begins and ends, or which cause each kind of stoppage belongs to
- which minute `completion_date` is taken from, though a minute's date is proved to be the last day that has begun
- a line's `overlaps`, or anything about a listed stoppage but its id
- what goes into a certificate's arithmetic: where its days end, when the work was first due, and what the earlier ones covered and billed
- a certificate's `rounding`, or copying its figures and its lists of stoppages into the reply
- whether the routes follow the table of decisions, or anything about `accept-pending`, which doesn't use that table
- whether a statement is always returned, what's saved, or who may call

### Checked at run time

The database refuses a commit, from any route or program, that would:

- rewrite or delete a contract, its terms, a stoppage or a decision, or a closed season other than by canceling it
- leave a stoppage's status different from its last decision, or bring back a withdrawn one
- save a decision that can't follow the last one, such as withdrawing an accepted stoppage or a pending breakdown
- have someone accept or dispute a stoppage that they logged, or withdraw a breakdown that they logged
- leave a contract without terms from its first day
- store a token for account 1
- change or delete a certificate, or add one whose number or first day doesn't follow the last

These rules trust the ids. SQL that's written by hand can still renumber a pending stoppage or a season that it cancels, or add a decision ahead of earlier ones. No route does.

Each statement also checks that the contract has terms and that its minutes and sums are in range, and fails with 500 if not.

### Only tested

- **Reading the rows, the port's days, and the JSON,** with all else that the proofs leave out of a statement. Drawn contracts go in through the routes, around eight kinds of change of the clocks, and their lines, lists and awards are compared with a model that goes minute by minute. The start of a day is also tried at every change of the clocks in every zone, from 2000 to 2039.
- **Whole certificates,** including `rounding` and what's carried from one to the next. The same drawn contracts are certified in drawn runs of days, with late decisions, amendments and seasons in between, and compared with that model.
- **Which stoppages `accept-pending` takes,** and that each gets one decision while no other changes. The same drawn contracts are accepted a day at a time, with stoppages on both sides of each midnight and a drawn `last_id`, and compared with that model. Refused requests are checked to leave every stoppage and decision as it was.
- **Who may call each route,** including that only captains log, and only engineers accept, dispute, withdraw a breakdown and issue a certificate. Every route is tried by outsiders, by each side and by someone who has left. Another test finds no difference in an outsider's replies when a contract's stoppages, decisions, terms and seasons differ. Ids do give away how many rows other contracts have (NOTES.md).
- **That captains can't get a logged breakdown paid.** They send every route that writes, in drawn orders, and the pay is checked. Everyone who mustn't withdraw a stoppage tries to, for every kind and status.
- **Certifying a month.** An engineer follows the five steps above while captains log and withdraw drawn stoppages, and no more is certified than they saw.
- **Shutting someone out.** A member of staff adds accounts and takes tokens in drawn orders, and none of those tokens works after the three steps above. They also send slow requests, at drawn times, while steps 2 and 3 are under way. Every route that writes has its token replaced while its body is arriving, and while it waits in the database.
- **That a valid request is accepted.** Every decision is tried on every kind and status, and generated runs of requests look for a 500.
- **That a write ignores nothing.** Every route that writes is sent URLs and bodies with something that it has no use for, by someone who may use it and by those who may not.
- **Retries and races.** Every route that writes is sent twice under one key. A stoppage, a decision, an amendment, a closed season, a certificate and a contract are each saved once when a reply is lost, and a late retry doesn't undo what came after it. Decisions race with each other and with a change of post, and engineers race to issue certificates. `accept-pending` is retried too, and races with itself, a dispute, a withdrawal and a single acceptance, to see that it overturns and doubles none of them.
- **Upgrading.** The server is started on rows such as an older build wrote.
- **Quotas.** A script fills a contract to each one through the built program, with callers racing for the last places. Another accepts a full contract's stoppages in one request, and 12,000 while others log and dispute.
- **That misleading statistics don't slow `accept-pending`.** A script accepts 30,000 with and without a stoppage that was argued over, and compares how much the database read. The rows that its rules read are also counted after drawn histories.

## In production

Run the program by itself, with `DATABASE_URL` set and an `ADMIN_TOKEN` of at least 16 bytes. `HOST` and `PORT` say where it listens, and `HOSTS` lists the names that it answers to. It migrates the database when it starts.

If you're upgrading from a build that let captains withdraw breakdowns, stop every copy of that first. It won't start on a migrated database, but one that's already running goes on.
