# Notes

## Open questions for the owner
- **Should a rider keep the same stand-in when the driver changes?** Here they get another. Keeping it would make one number lead to a second person with no cooling period between, so a rider who rang the first driver back would reach the second. Dispatch has to show the new number to both parties.
- **May the same rider and driver share a stand-in across two trips?** Here they may not. The spec says both "using with someone else" and "isn't reused for the same caller", and the stricter reading meets both.
- **What if no number is free for a new driver?** Here the change is still made, so that the replaced driver is cut off. The grant then has no number until dispatch sends the change again and one is free.
- **Should a replaced driver be cut off if the new driver's number is invalid?** Here a change to the rider's number, or to one in `POOL`, is refused whole, so the old driver stays connected until dispatch sends a valid one or ends the trip.
- **Should the server refuse to start if `POOL` has a saved party's number?** Here it starts, since that would stop every call. The number is then public like any stand-in, so it may be shown to someone who once rode or drove with its owner.
- **How long are the periods?** The spec gives none, so they're settings, and README.md has the defaults.

## Rules that must always hold
1. When I call a stand-in I reach at most one person, and if they call it back they reach me.
2. A stand-in that I've used isn't lent to me for another conversation until its cooling period ends, even when the pool runs out.
3. The other party is never shown my real number.
4. Only my trip's current driver or rider can reach me, and only while its grant is open.
5. While my grant is open its number works, whatever happens on other trips, and even after a crash.
6. I'm only left without a number when none in the pool is free for both of us.

## Other rules
- A person is their phone number, so someone who both rides and drives has one set of stand-ins.
- A number starts to cool when it stops working: when its grant closes, or when the driver is replaced. If a reopening moves an open grant to another number, the old one stops at once, but cools from when the grant was to close.
- The same two people on the same trip are one conversation. They may get its number back while it cools, on a reopening or when a replaced driver returns.
- A grant stays open until dispatch ends its trip, however long that takes.
- Ending a trip again changes nothing, even once it has been reopened. Reopening again extends the time.
- Asking for a grant again returns it as it is, even if it has closed. After a change of driver, the request has to name the new one.
- A grant reopens with the trip's last driver, and the driver can't be changed once the trip has ended.
- A closed grant's `stand_in` is null.
- Every call that leads nowhere gets the same `no_route`, whatever the reason.
- A number that's taken out of `POOL` keeps working for its open grants, but isn't picked again, even for a reopening.
- A number that's in `POOL` can't join a trip, as its rider or its driver. If a party's number is put there later, their trip goes on as usual, and that number isn't its stand-in while they're on it.
- A changed period applies to later endings, reopenings and changes of driver. Times that are saved stay as they are, except that a conversation that gets its number back starts to cool afresh when it next stops.
- A number goes on cooling after its grant is forgotten.
- A token that's in both lists counts only as dispatch's.
- Time is the machine's clock. Setting it back can make a closed grant work again, but only if neither party has since been lent its number for something else.
