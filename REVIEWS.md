# Reviews

## 2027-01-07, at d9acf16

No bug found. All trials used the built program on Postgres. Backlogs of thousands mostly went in by SQL.

### Tried

- 400 drawn contracts in nine zones, around changes of the clocks, against a separate minute-by-minute model. They mixed decisions, `accept-pending`, amendments, seasons, changes of post and 2,591 certificates. Every figure, deadline, list and decision agreed.
- 60 rounds on two copies of the server, racing two `accept-pending` requests, two certificates, disputes, withdrawals and a single acceptance. Nothing was doubled or overturned.
- Killing the server at five points while it accepted 3,000, and repeating the request under its key. Each stoppage got one decision.
- One key reused by another engineer, a captain, an outsider and someone who had left, and on another contract.
- Odd values of `through` and `last_id`, and odd times, rates, zones, text and cursors. None got a 500.
- 50,000 overlapping stoppages at the highest rate, one of them 26 years long, with a deadline after 2999. Certificates took under a second.

### For the owner to decide

1. **A very large `accept-pending` is slow, and can fail, while others write.** The ticket says "however many there are". NOTES.md allows the 503, and it comes from the library's way of holding off callers, so it isn't counted as a bug. Nothing was lost, and no other write failed. In these runs, captains logged a stoppage every half second:

   | Pending | Result | Longest other write |
   |-|-|-|
   | 3,000 | 200 in 3 s | 1 s |
   | 30,000 | 200 in 89 s | 14 s |
   | 45,000 | 503 after 25 s | 16 s |
   | 49,000, twice | 200 in 102 s, and 503 after 67 s | 22 s |
   | 49,000, with the logging on another contract | 200 in 75 s | 21 s |
   | 45,000 on each of two contracts at once | 200 in 107 s, and 503 after 163 s | 17 s |

   With no other writes, 49,000 took 20 s. NOTES.md says that a write waits up to 15 s, and README.md that a full contract takes about 15 s. Both are too low for a busy service. Is that acceptable for a backlog of this size?
2. **An engineer who used to be a captain isn't told what was left pending** (NOTES.md's open question). The draft's `if_accepted` showed 2,400.00, `accept-pending` got 200, and the certificate awarded 1,200.00, since one of the two ships was theirs.
3. **A `last_id` in the URL is ignored.** `POST …/accept-pending?last_id=1`, with just `through` in the body, accepted nine stoppages with higher ids. README.md does put it in the body, where a misspelled name gets 400. Should this get 400 too?
4. **The quotas can leave a contract overpaid.** With 50,000 stoppages, a breakdown gets 409, so it can't stop pay. The owner has already kept that limit. After certificate 1,000, a dispute left -1,200.00 in `uncertified`, which no certificate can take back.

These rules in NOTES.md could also cost one side, and work as they're written. An earlier review raised them, and the owner kept them:

- An hour's wait during a pending breakdown earned no pay, but 60 extra minutes.
- With work due on June 15, in a season that's closed until September 30, one extra minute moved completion to October 1. That minute was months after the deadline, and was paid too.
- A backdated amendment took pay that had been earned to 0.00.
- Staff issued an engineer's token, and accepted a stoppage in their name.
