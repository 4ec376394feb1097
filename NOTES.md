# Notes

## Open questions for the owner
- **Should someone be able to join a trip while their number is still another grant's stand-in?** Here they can, once it has left `POOL`. It's never lent again, but the grants that were lent it before the service knew its owner go on showing it, perhaps to the owner's own rider. Refusing would leave the owner without a trip until those grants close.
- **Should a repeated write be refused once its trip's id has been used again?** Here it gets its first reply, which is the forgotten grant's `{trip, status, stand_in, closes_at}`, against rule 9. That takes the old request and key, within a day, after both the end of `RETENTION` and a new grant under the same id. The stored reply doesn't say which grant it came from.

## Rules that must always hold
1. When I call a stand-in I reach at most one person, and if they call it back they reach me.
2. A stand-in that I've used isn't lent to me for another conversation until its cooling period ends, even when the pool runs out.
3. The other party is never shown my real number.
4. Only my trip's current driver or rider can reach me, and only while its grant is open.
5. While my grant is open its number works, whatever happens on other trips, and even after a crash.
6. I'm only left without a number when none in the pool is free for both of us.
7. The service never lends anyone the real number of someone it still knows.
8. A stand-in is free for me again exactly `COOLING` after it stopped working for me, never sooner and never later.
9. Once my grant's retention has ended, nobody can see it or reopen it.

## Other rules
- A person is their phone number, so someone who both rides and drives has one set of stand-ins.
- A change of driver gives another stand-in, and cuts the old driver off even if none is free.
- A change to an invalid driver, such as the rider's number or one in `POOL`, is refused whole, and the old driver stays the trip's driver. If the trip then ends, it's they who linger, and whom a reopening connects.
- The same two people don't share a stand-in across trips.
- Once a trip has ended, only a reopening gets it a number.
- Nothing closes a grant early.
- The default periods are those in README.md.
- A number starts to cool when it stops working: when its grant closes, when the driver is replaced, or when a reopening moves its grant to another number while it's open.
- The same two people on the same trip are one conversation. They may get its number back while it cools, on a reopening, when a replaced driver returns, or when a forgotten trip's id is used for them again.
- A grant stays open until dispatch ends its trip, however long that takes.
- Ending a trip again changes nothing, even once it has been reopened. Reopening again extends the time.
- Asking for a grant again returns it as it is, even if it has closed. After a change of driver, the request has to name the new one.
- A grant reopens with the trip's last driver, and the driver can't be changed once the trip has ended.
- A closed grant's `stand_in` is null.
- Every call that leads nowhere gets the same `no_route`, whatever the reason.
- A number that's taken out of `POOL` keeps working for its open grants, but isn't picked again, so a reopening moves its grant to another.
- A number that's in `POOL` can't join a trip, as its rider or its driver, but one that has left it can.
- A changed period applies to later endings, reopenings and changes of driver. Times that are saved stay as they are, except that a conversation that gets its number back starts to cool afresh when it next stops.
- From the moment that `RETENTION` ends, every route treats the trip as having no grant, so its id can be used again. Its number goes on cooling.
- A token that's in both lists counts only as dispatch's.
- The service trusts the machine's clock. One that runs ahead ends cooling and retention early, and putting it right doesn't bring them back. Setting it back can make a closed grant show its old stand-in, which works again only if neither party has since been lent it for something else.
