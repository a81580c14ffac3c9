# Notes

## Rules that must always hold

1. Every stopped minute is assigned to exactly one cause, by the terms that were in force in that minute.
2. The contractor earns no waiting pay while its own vessel is broken down.
3. Extra time is earned, and used up, only in minutes when digging is allowed.
4. A disputed or pending stoppage earns nothing, and is shown separately.
5. Only a contract's captains log its stoppages, only its engineers accept or dispute them, and nobody accepts or disputes one that they logged.
6. What was logged, decided or agreed is never rewritten, and a withdrawn stoppage stays withdrawn.
7. Nobody outside a contract, apart from the service's staff, sees or changes it.
8. Accepting all of the disputed stoppages, or all of the pending ones, gives the award that was shown as their `if_accepted`. Accepting those that a draft certificate lists does the same for its `to_date`.
9. Once a breakdown is logged, nothing that the contractor's people do by themselves makes its minutes earn waiting pay. Only an engineer of the contract withdraws one, and never one that they logged.
10. Once `ADMIN_TOKEN` is changed, nothing but the new one signs in as account 1.
11. Only a contract's engineers issue its certificates. One that's issued is never changed or removed, and each day up to the last `through` is in exactly one, even when engineers issue at once.
12. Nothing is paid twice or lost: the `net` figures of certificates 1 to N add up exactly to what the days that they cover were worth when N was issued, however those days were divided.
13. Every stoppage in a reply of `accept-pending` is accepted by just one new decision, and no other stoppage changes. A request that's refused changes nothing.
14. `accept-pending` never overturns a dispute or a withdrawal, even one that's made at the same moment.
15. Nothing that was sent with a token is saved after that token has been replaced. A write that's still arriving, or waiting its turn, gets 401.
16. Once README.md's steps for shutting someone out have passed their final check, no token that the person holds or later receives works, however their requests were timed.
17. Nothing that captains do between a draft and its certificate raises the pay or the extra minutes in its `net`.
18. A write either heeds all of its body and its URL, or is refused and changes nothing.

## Other rules

- A contract has one dredger, which any number of captains share.
- A breakdown stops waiting pay while it's pending or disputed too. It takes no minutes from another cause until it's accepted, so until then those minutes can still earn extra time.
- Waiting isn't paid in a closed season, though those minutes are still assigned to a cause.
- The terms say whether the port's minutes and the weather's earn pay, extra time, both or neither. The contractor's own minutes earn nothing.
- A stoppage after the deadline earns pay and extra time like any other, however late the contractor is.
- An amendment may be backdated as far as the contract's first day, and the statement then changes for those days.
- A certificate may cover any number of days, including days after the deadline. Every certificate covers at least one new day, so a correction to one that runs through yesterday has to wait until today has ended.
- Any of a contract's engineers may issue a certificate, even one that covers stoppages which they logged as a captain.
- A draft reserves nothing. If the record changes before it's issued, the certificate differs from it.
- A closed season doesn't move the deadline by itself, and only extra time skips one. So if a season covers the agreed date, the work is still due then, but one extra minute moves it past the whole season.
- A stoppage is logged once it's over, in whole minutes, and no earlier than the contract's first day. One that ends at 09:00 doesn't overlap one that starts then. A long one can be logged in pieces, and minutes that are logged twice count once.
- A stoppage is never edited. To correct one, it's logged again, and the wrong one is withdrawn.
- An engineer may accept a pending or disputed stoppage, and dispute a pending or accepted one, with no time limit. Any other decision gets 409.
- `accept-pending` doesn't say that it left out the stoppages that the engineer logged as a captain. The draft still lists them as pending.
- Disputing a stoppage doesn't dispute another that covers the same minutes. So a certificate can list hours as disputed, and pay for them through the other.
- A `last_id` of null gets 400, so a client that found no id doesn't accept everything. One of zero or less accepts nothing, and one that doesn't fit in 64 bits gets 400.
- If `accept-pending` keeps conflicting with other writes, then writes on every contract wait for it, each for up to 15 s. Reads don't wait. If it still can't finish, it gets 503 and accepts nothing.
- Any of a contract's captains may withdraw a passing ship or rough water that's pending or disputed. An engineer may withdraw a breakdown that's disputed. In any other status they get 409. Anyone else who can see the stoppage gets 403, whatever its status. Withdrawing is final.
- A breakdown that a captain withdrew, back when they could, stays withdrawn.
- Staff are trusted completely. They can issue the token of any account but 1, and so log and accept a stoppage in other people's names. Terms and seasons don't say who entered them.
- Accounts are never closed. Someone loses access when their token is replaced, and any other token that they've seen works until it's replaced too. A token that was issued for account 1, back when one could be, gets 401.
- A read that had begun when its token was replaced may still be answered.
- Contracts, amendments and closed seasons are entered by staff, and not by either side. Staff can't take a seat, and a person has one post on each contract.
- A contract's dates are in its time zone. An amendment takes effect at the start of its day, and a closed season includes its first and its last day. Times in replies are UTC.
- A day begins the first time that the port's clocks reach it, and lasts until the next one begins. Pay and extra time count real minutes, so a day when the clocks change may have 23 or 25 hours of them.
- Of two versions of the terms for one day, the one that was recorded last is in force. That's how a mistake in the terms is corrected.
- A closed season doesn't repeat, so each year's is entered by its dates. One that's canceled stays listed, and counts as if it had never been entered.
- Outside closed seasons, digging is allowed around the clock, every day.
- Ids are numbered across the whole service. So the gaps in one contract's show how many stoppages, decisions, amendments and seasons the others have added, though not whose they are or what they say.
- An `Idempotency-Key` is remembered for a day. A repeat gets the first reply, even if the stoppage or the season has changed since. A repeat gets 409 if it asks for a token, or comes from someone who has lost their seat.
- Dates are in the years 2000 to 2999. Money has two decimal places, and an hourly rate is at most 100,000,000.
- A contract holds up to 50,000 stoppages, 200 versions of its terms and 1,000 closed seasons, counting those that were withdrawn or canceled. One more gets 409, even if it's a breakdown. It also holds up to 1,000 certificates, and after the last of those, changes show only in the statement. Decisions have no limit. A note or a reason has up to 2,000 characters.
