# Notes

## Rules that must always hold

1. Every stopped minute is assigned to exactly one cause, by the terms that were in force in that minute.
2. The contractor earns no waiting pay while its own vessel is broken down. Once a breakdown is logged, nothing that the contractor's people do by themselves makes its minutes earn any.
3. Extra time is earned, and used up, only in minutes when digging is allowed.
4. A disputed or pending stoppage earns nothing, and is shown separately. Accepting all of the disputed ones, or all of the pending ones, gives the award that was shown as their `if_accepted`. For a draft certificate, that award is its `to_date`.
5. Only a contract's captains log its stoppages. Only its engineers accept or dispute them, withdraw breakdowns and issue certificates. Nobody accepts or disputes a stoppage that they logged, or withdraws a breakdown that they logged.
6. What was logged, decided, agreed or certified is never rewritten or removed, and a withdrawn stoppage stays withdrawn.
7. Nobody outside a contract, apart from the service's staff, sees or changes it.
8. Nothing is paid twice or lost. Each day up to the last `through` is in exactly one certificate, even when engineers issue at once. The `net` figures of certificates 1 to N add up exactly to what their days were worth when N was issued, however those days were divided.
9. Nothing that captains do between a draft and its certificate raises the pay or the extra minutes in its `net`.
10. `accept-pending` gives each stoppage in its reply just one new decision, and changes no other stoppage, or none at all if it's refused. It never overturns a dispute or a withdrawal, even one that's made at the same moment.
11. A token that has been replaced is of no more use. Nothing that was sent with it is saved afterward, and a write that's still arriving, or waiting its turn, gets 401. Only the current `ADMIN_TOKEN` signs in as account 1. Once README.md's steps for shutting someone out have passed their final check, no token that the person holds or later receives works, however their requests were timed.
12. A write either heeds all of its body and its URL, or is refused and changes nothing.

## Other rules

SPEC.md and README.md give the rest.

### Contracts

- A contract has one dredger, which any number of captains share. A person has one post on each contract, and staff can't take a seat.
- A contract's dates are in its time zone, and times in replies are UTC. A day begins the first time that the port's clocks reach it, and lasts until the next one begins. Pay and extra time count real minutes, so a day when the clocks change may have 23 or 25 hours of them.
- An amendment takes effect at the start of its day. It may be backdated as far as the contract's first day, and the statement then changes for those days. Of two versions for one day, the one that was recorded last is in force, which is how a mistake in the terms is corrected.
- A closed season includes its first and its last day, and doesn't repeat, so each year's is entered by its dates. One that's canceled stays listed, and counts as if it had never been entered. Outside closed seasons, digging is allowed around the clock, every day.
- A closed season doesn't move the deadline by itself. So if one covers the agreed date, the work is still due then, but one extra minute moves it past the whole season.

### Stoppages and decisions

- A stoppage is logged once it's over, in whole minutes, and no earlier than the contract's first day. One that ends at 09:00 doesn't overlap one that starts then. A long one can be logged in pieces, and minutes that are logged twice count once.
- A stoppage after the deadline earns pay and extra time like any other, however late the contractor is.
- A breakdown takes no minutes from another cause until it's accepted, so until then those minutes can still earn extra time.
- An engineer may accept a pending or disputed stoppage, and dispute a pending or accepted one, with no time limit. Any other decision gets 409.
- Any of a contract's captains may withdraw a passing ship or rough water that's pending or disputed. An engineer may withdraw a breakdown that's disputed. In any other status they get 409. Anyone else who can see the stoppage gets 403, whatever its status.
- Disputing a stoppage doesn't dispute another that covers the same minutes. So a certificate can list hours as disputed, and pay for them through the other.
- `accept-pending` doesn't say that it left out the stoppages that the engineer logged as a captain. The draft still lists them as pending.
- A `last_id` of null gets 400, so a client that found no id doesn't accept everything. One of zero or less accepts nothing, and one that doesn't fit in 64 bits gets 400.
- If `accept-pending` keeps conflicting with other writes, then writes on every contract wait for it, each for about 15 s. Reads don't wait. If it still can't finish, it gets 503.

### Certificates

- A certificate may cover any number of days, including days after the deadline. It covers at least one new day, so a correction to one that runs through yesterday has to wait until today has ended.
- Any of a contract's engineers may issue a certificate, even one that covers stoppages which they logged as a captain.

### Accounts and requests

- Staff are trusted completely. With the tokens that they issue, they can log and accept a stoppage in other people's names. Terms and seasons don't say who entered them.
- Accounts are never closed. A read that had begun when its token was replaced may still be answered.
- Ids are numbered across the whole service. So the gaps in one contract's show how many stoppages, decisions, amendments and seasons the others have added, though not whose they are or what they say.
- An `Idempotency-Key` is remembered for a day. A repeat gets the first reply, even if the stoppage or the season has changed since. A repeat from someone who has lost their seat gets 409.

### Limits

- Dates are in the years 2000 to 2999. Money has two decimal places, and an hourly rate is at most 100,000,000. A note or a reason has up to 2,000 characters.
- A contract holds up to 50,000 stoppages, 200 versions of its terms and 1,000 closed seasons, counting those that were withdrawn or canceled. One more gets 409, even if it's a breakdown. After a contract's 1,000th certificate, changes show only in the statement. Decisions have no limit.
