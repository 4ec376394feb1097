# Notes

## Open questions for the owner
None.

## Rules that must always hold
1. When I call a stand-in I reach at most one person, and if they call it back they reach me.
2. A stand-in that I've used isn't lent to me for another conversation until its cooling period ends, even when the pool runs out.
3. The other party is never shown my real number.
4. Only my trip's current driver or rider can reach me, and only while its grant is open.
5. While my grant is open its number works, whatever happens on other trips, and even after a crash.
6. I'm only left without a number when none in the pool is free for both of us, or because of a block between us.
7. The service never lends anyone the real number of someone it still knows, which includes both people of a block.
8. A stand-in is free for me again exactly `COOLING` after it stopped working for me, never sooner and never later, even if a block or a withdrawal stopped it.
9. Once my grant's retention has ended, nobody can see it or reopen it. The one exception is a repeated write, below.
10. While someone and I are blocked, no call connects us, on any trip or any number, even after a crash.
11. Making or lifting a block never changes my grants with anyone else.
12. Neither party learns of a block from us: a grant's reply has no field or status for it, and their calls get the usual `no_route`.
13. Once my grant is withdrawn, nobody reaches me through it, even after a crash.
14. Withdrawing a grant never changes another trip's grant, or a block.
15. Only a withdrawal removes a grant before its retention ends, and never once its trip has ended.
16. A write that succeeded is never done again when it's repeated within a day with its key, whichever of dispatch's tokens sends it.
17. Other people's trips opening, ending or reopening never leave me unable to block someone for want of memory, even after a restart.

## Other rules
- A person is their phone number, so someone who both rides and drives has one set of stand-ins.
- A change of driver gives another stand-in, and cuts the old driver off even if none is free.
- A change to an invalid driver, such as the rider's number, one in `POOL` or someone who's blocked with the rider, is refused whole, and the old driver stays the trip's driver. If the trip then ends, it's they who linger, and whom a reopening connects.
- The same two people don't share a stand-in across trips.
- Once a trip has ended, only a reopening gets it a number.
- Only a block or a withdrawal closes a grant early.
- The default periods are those in README.md.
- A number starts to cool when it stops working: when its grant closes or is withdrawn, when the driver is replaced, when a block takes it away, or when a reopening moves its grant to another number while it's open.
- The same two people on the same trip are one conversation. They may get its number back while it cools, on a reopening, when a replaced driver returns, when the driver is sent again after a block, or when a forgotten or withdrawn trip's id is used for them again.
- A reopening, or the same driver sent again, gets the number that a block took, if that's still in `POOL` and free for both, even after it has cooled. If the driver has been changed since, or an older build took the number, it gets any free one.
- A grant stays open until dispatch ends its trip or withdraws it, however long that takes.
- Ending a trip again changes nothing, even once it has been reopened. Reopening again extends the time.
- Asking for a grant again returns it as it is, even if it has closed. After a change of driver, the request has to name the new one.
- A grant reopens with the trip's last driver, and the driver can't be changed once the trip has ended.
- A closed grant's `stand_in` is null.
- Every call that leads nowhere gets the same `no_route`, whatever the reason.
- A number that's taken out of `POOL` keeps working for its open grants, but isn't picked again, so a reopening moves its grant to another.
- A number that's in `POOL` can't join a trip or a block. One that has left it can, even while older grants still show that number.
- A changed period applies to later endings, reopenings, changes of driver, blocks and withdrawals. Times that are saved stay as they are, except that a conversation that gets its number back starts to cool afresh when it next stops.
- From the moment that `RETENTION` ends, every route treats the trip as having no grant, so its id can be used again. Its number goes on cooling.
- A withdrawn grant's stand-in cools for its own rider and driver, and is free at once for everyone else.
- From the moment that a grant is withdrawn, every route treats the trip as having no grant, so its id can be used again at once, and no block lists it.
- A repeated write to a forgotten or withdrawn trip gets `no_grant`, but may get its first reply once the id has been used again.
- A repeated withdrawal gets its first reply for a day, and never withdraws a later grant. A request that was refused withdrew nothing, so its repeat is run afresh, like that of any refused write.
- A repeated write to a block gets its first reply for a day, even if the block has been lifted or a trip that it lists is gone. If there was no room to keep that reply, it changes nothing, and is answered as showing the block would be.
- Want of memory is the last reason for a refusal. A repeat still gets its first reply, and a request that changes nothing only gets 507 if it has a new key to keep.
- A token that's in both lists counts only as dispatch's.
- The service trusts the machine's clock. One that runs ahead ends cooling and retention early, and putting it right doesn't bring them back. Setting it back can make a closed grant show its old stand-in, which works again only if neither party has since been lent it for something else, and never while they're blocked.
- A block is between two people, in both directions, whichever of them rides. It lasts until it's lifted, and they're blocked until their last one is.
- Each new block cuts off every open grant between the two: an ended trip's closes at that moment, and one that's under way loses its number. So a second block closes a grant whose trip has ended since the first. Sending a block again changes nothing.
- While two people are blocked, a new grant, a reopening and a change of driver that would put or keep them together get `blocked`. Every other refusal but `no_number_free` comes first, and asking again for a grant that exists still returns it.
- Lifting a block connects nobody by itself, unless the clock has been set back to before one of the two's grants closed.
- For an id that's in use, `block_exists` comes before `same_person` and `party_is_stand_in`, as `grant_exists` does.
