# Reviews

## 2027-01-07, at d9acf16

No bug found. All trials used the built program on Postgres. Backlogs of thousands mostly went in by SQL.

### Tried

- 400 drawn contracts in nine zones, around changes of the clocks, against a separate minute-by-minute model. They mixed decisions, `accept-pending`, amendments, seasons, changes of post and 2,591 certificates. Every figure, deadline, list and decision agreed.
- 60 rounds on two copies of the server, racing two `accept-pending` requests, two certificates, disputes, withdrawals and a single acceptance. Nothing was doubled or overturned.
- Killing the server at five points while it accepted 3,000, and repeating the request under its key. Each stoppage got one decision.
- One key reused by another engineer, a captain, an outsider and someone who had left, and on another contract.
- Odd values of `through` and `last_id`, and odd times, rates, zones, text and cursors. None got a 500.
- 50,000 overlapping stoppages at the highest rate, one of them 26 years long, with a deadline after 2999. Certificates took under a second.

### For the owner to decide

1. **A very large `accept-pending` is slow, and can fail, while others write.** The ticket says "however many there are". NOTES.md allows the 503, and it comes from the library's way of holding off callers, so it isn't counted as a bug. Nothing was lost, and no other write failed. In these runs, captains logged a stoppage every half second:

   | Pending | Result | Longest other write |
   |-|-|-|
   | 3,000 | 200 in 3 s | 1 s |
   | 30,000 | 200 in 89 s | 14 s |
   | 45,000 | 503 after 25 s | 16 s |
   | 49,000, twice | 200 in 102 s, and 503 after 67 s | 22 s |
   | 49,000, with the logging on another contract | 200 in 75 s | 21 s |
   | 45,000 on each of two contracts at once | 200 in 107 s, and 503 after 163 s | 17 s |

   With no other writes, 49,000 took 20 s. NOTES.md says that a write waits up to 15 s, and README.md that a full contract takes about 15 s. Both are too low for a busy service. Is that acceptable for a backlog of this size?
2. **An engineer who used to be a captain isn't told what was left pending** (NOTES.md's open question). The draft's `if_accepted` showed 2,400.00, `accept-pending` got 200, and the certificate awarded 1,200.00, since one of the two ships was theirs.
3. **A `last_id` in the URL is ignored.** `POST …/accept-pending?last_id=1`, with just `through` in the body, accepted nine stoppages with higher ids. README.md does put it in the body, where a misspelled name gets 400. Should this get 400 too?
4. **The quotas can leave a contract overpaid.** With 50,000 stoppages, a breakdown gets 409, so it can't stop pay. The owner has already kept that limit. After certificate 1,000, a dispute left -1,200.00 in `uncertified`, which no certificate can take back.

These rules in NOTES.md could also cost one side, and work as they're written. An earlier review raised them, and the owner kept them:

- An hour's wait during a pending breakdown earned no pay, but 60 extra minutes.
- With work due on June 15, in a season that's closed until September 30, one extra minute moved completion to October 1. That minute was months after the deadline, and was paid too.
- A backdated amendment took pay that had been earned to 0.00.
- Staff issued an engineer's token, and accepted a stoppage in their name.

## 2027-01-07, at e4beede

One bug found. This review looked where the one above didn't. All trials used the built program on Postgres, and backlogs of thousands mostly went in by SQL.

### Bug: dismissed staff can take a new staff token just after being shut out

**Input.** Cy is staff, with account 4 and the token OLD.

1. Cy opens a connection, and sends all of this request but the last byte of its body, `}`:

       POST /accounts/4/token HTTP/1.1
       Host: 127.0.0.1:8080
       Authorization: Bearer OLD
       Content-Type: application/json
       Content-Length: 2

       {

2. A script with `ADMIN_TOKEN` follows README.md's "Shutting someone out". It lists the accounts, and replaces Cy's token and then all the others. It then makes the final check, which passes: there's no new account, and each new token works. OLD now gets 401 from `GET /accounts`.
3. Two seconds after step 1, Cy sends the `}`.

**Right answer.** The request is refused, and changes nothing. NOTES.md says that "someone loses access when their token is replaced". README.md says that they can issue tokens only "until their last staff token is replaced". The owner asked for those steps so that dismissed staff couldn't keep their access.

**What it did.** It returned 201 with a new staff token for account 4. With that, Cy listed the accounts, and backdated an amendment that set the port's rate to 9,999. The token that the script had issued for account 4 got 401, but Cy has left, so nobody would be using it. `POST /accounts`, held in the same way, added a spare staff account after OLD had been replaced.

**How far it goes.** It worked in all 8 tries with the request held for 0.5 to 2.8 s. Those held for 3 to 200 s got 503, and did nothing. Cy needn't know when the steps will be run: opening such a request five times a second, and finishing one only once OLD got 401, worked in 5 of 5 tries. An ordinary request that Cy sent behind 800 large drafts also got a working token, 1 s after the replacement was answered. A final check that's made well after the last replacement, as it would be by hand, sees the 401 for account 4 or the spare account. README.md doesn't say to wait.

### Tried, with nothing wrong

- Cutting the connection to the database 1,140 times at random, while four contracts logged, disputed, accepted and certified, retrying under their keys. All 640 stoppages, 640 decisions and 160 certificates were saved once, with the right pay.
- Upgrading a database that the build at 5e4f0c6 really wrote, and then a dump and restore, with another time zone and date style as the database's defaults. The statement and the certificate read the same.
- Twelve requests at once under one key, for a stoppage and for a certificate, and 100 callers writing at once. Removing a seat while its holder's request was held open, which got 404.
- Lists of certificates, decisions, seats and pending stoppages over several pages, the last while they were being accepted. Another contract's cursor showed nothing of that contract.
- 49,000 stoppages with 200 versions of the terms, 1,000 seasons and 950 certificates. Issuing took 0.3 s while captains logged. Sixty statements at once took 3 s, and the server peaked at 330 MB.
- Repeated JSON names, leap seconds, extreme offsets, unusual zone names, long notes of emoji, and a body that took 40 s to arrive.

### For the owner to decide

1. **A captain can raise the pay after the engineer has read the draft.** Rough water and a passing ship were both pending from 08:00 to 12:00, with the weather first in precedence. The draft's `if_accepted` was 0.00. The captain withdrew the rough water, the engineer sent `accept-pending` with the draft's `last_id`, and the certificate awarded 4,800.00. NOTES.md allows both the withdrawal and the difference from the draft, and `last_id` only guards against new stoppages. Should README.md's steps say to read the draft again before issuing?
2. **Disputing one copy of a stoppage leaves the other to be paid.** A four-hour ship was logged twice, and one was disputed. After `accept-pending`, the certificate listed those hours as disputed and also paid 4,800.00 for them. That follows the rules, but nothing points out the overlap.
3. **`accept-pending` can take minutes after an unusual history, even with no other writes.** On a new database, one stoppage was disputed and accepted 30 times, and left for Postgres's routine analysis. Accepting 30,000 then took 206 s, and 3,000 took 4 s. With the same 60 decisions spread over 30 stoppages, 30,000 took 11 s. The results were right. It isn't counted as a bug, since five more ordinary histories didn't show it, and a port is unlikely to have this one.
4. **A body is silently ignored on `accept` and `withdraw`.** A withdrawal with a `reason` got 200, and the reason wasn't kept. An acceptance with `{"minutes": 2}` accepted all five. README.md gives those routes no body, but elsewhere an unknown name gets 400.
