# Notes

## Open questions about the spec

The spec is a short brief. These are the places where it is silent and the answer moves money or time, or shows something to outsiders, with the choice that was made.

1. **Does a breakdown that the engineer hasn't accepted stop waiting pay?** Yes. The contractor's own captain logged it, so it stops pay while it's pending or disputed, until it's withdrawn. It takes no minutes from another cause until it's accepted, so until then those minutes can still earn extra time.
2. **Is waiting paid in a closed season?** No, since the dredger couldn't have dug. The spec only rules out extra time. Those minutes are still assigned to a cause.
3. **Is it waiting pay *or* extra time, or can it be both?** The terms say, for the port and for the weather: either, both or neither. The contractor's own minutes earn nothing.
4. **Does a stoppage after the deadline earn extra time?** Yes. Its minutes are added to the deadline like any others, and it earns waiting pay too, however late the contractor is.
5. **May an amendment be backdated?** Yes, as far as the contract's first day, and the statement then changes for those days. No statement is ever frozen as an invoice.
6. **Does a closed season move the deadline by itself?** No. The agreed date is taken to allow for the seasons before it, and only extra time skips them. So if a season that's entered later covers the agreed date, the work is still due then, but one extra minute moves it past the whole season.
7. **Can a contract have several dredgers?** No. It has one, which any number of captains share.
8. **May an outsider learn how busy other contracts are?** Yes. Ids are numbered across the whole service, so the gaps in one contract's show how many stoppages, decisions, amendments and seasons the others have added, though not whose they are or what they say.
10. **Are staff trusted completely?** Yes. They can issue anyone's token, and so log and accept a stoppage in other people's names. Terms and seasons don't say who entered them. The alternative is for people to hold credentials that staff never see.
12. **Should a withdrawn stoppage free its place?** No. So a captain's faulty client can use up a contract's 50,000 for good, and then not even a breakdown can be logged. Decisions have no limit at all. The alternative is to count only what stands, and limit each caller's rate.

## Rules that must always hold

1. Every stopped minute is assigned to exactly one cause, by the terms that were in force in that minute.
2. The contractor earns no waiting pay while its own vessel is broken down.
3. Extra time is earned, and used up, only in minutes when digging is allowed.
4. A disputed or pending stoppage earns nothing, and is shown separately.
5. Only a contract's captains log its stoppages, only its engineers accept or dispute them, and nobody accepts or disputes one that they logged.
6. What was logged, decided or agreed is never rewritten, and a withdrawn stoppage stays withdrawn.
7. Nobody outside a contract, apart from the service's staff, sees or changes it.
8. Accepting all of the disputed stoppages, or all of the pending ones, gives the award that was shown as their `if_accepted`.
9. Once a breakdown is logged, nothing that the contractor's people do by themselves makes its minutes earn waiting pay. Only an engineer of the contract withdraws one, and never one that they logged.
10. Once `ADMIN_TOKEN` is changed, nothing but the new one signs in as account 1.

## Other rules

- A stoppage is logged once it's over, in whole minutes, and no earlier than the contract's first day. One that ends at 09:00 doesn't overlap one that starts then. A long one can be logged in pieces, and minutes that are logged twice count once.
- A stoppage is never edited. To correct one, it's logged again, and the wrong one is withdrawn.
- An engineer may accept a pending or disputed stoppage, and dispute a pending or accepted one, with no time limit. Any other decision gets 409.
- Any of a contract's captains may withdraw a passing ship or rough water that's pending or disputed. An engineer may withdraw a breakdown that's disputed. In any other status they get 409. Anyone else who can see the stoppage gets 403, whatever its status. Withdrawing is final.
- A breakdown that a captain withdrew, back when they could, stays withdrawn.
- Accounts are never closed. Someone loses access when their token is replaced, and any other token that they've seen works until it's replaced too. A token that was issued for account 1, back when one could be, gets 401.
- Contracts, amendments and closed seasons are entered by staff, and not by either side. Staff can't take a seat, and a person has one post on each contract.
- A contract's dates are in its time zone. An amendment takes effect at the start of its day, and a closed season includes its first and its last day. Times in replies are UTC.
- A day begins the first time that the port's clocks reach it, and lasts until the next one begins. Pay and extra time count real minutes, so a day when the clocks change may have 23 or 25 hours of them.
- Of two versions of the terms for one day, the one that was recorded last is in force. That's how a mistake in the terms is corrected.
- A closed season doesn't repeat, so each year's is entered by its dates. One that's canceled stays listed, and counts as if it had never been entered.
- Outside closed seasons, digging is allowed around the clock, every day.
- An `Idempotency-Key` is remembered for a day. A repeat gets the first reply, even if the stoppage or the season has changed since. A repeat gets 409 if it asks for a token, or comes from someone who has lost their seat.
- Dates are in the years 2000 to 2999. Money has two decimal places, and an hourly rate is at most 100,000,000.
- A contract holds up to 50,000 stoppages, 200 versions of its terms and 1,000 closed seasons, counting those that were withdrawn or canceled. One more gets 409. A note or a reason has up to 2,000 characters.
