# Notes

## Rules that must always hold
1. When I call a stand-in I reach at most one person, and if they call it back they reach me.
2. The other party is never shown my real number, and nobody is lent the real number of someone whom the service still knows, which includes both people of a block.
3. Only my trip's current driver or rider can reach me, and only while its grant is open. Once it's withdrawn, nobody reaches me through it, even after a crash.
4. While my grant is open its number works, whatever happens on other trips, and even after a crash.
5. I'm only left without a number when none in the pool is free for both of us, or because of a block between us.
6. A stand-in is free for another conversation of mine exactly `COOLING` after it stopped working for me, whatever stopped it. It's never later, and never sooner, even when the pool runs out.
7. Only a withdrawal removes my grant before its retention ends, and never once its trip has ended. After its retention, nobody can see or reopen it, except that a repeated write may get its first reply once the id is in use again.
8. While someone and I are blocked, no call connects us, on any trip or any number, even after a crash.
9. Neither party learns of a block from us: a grant's reply has no field or status for it, and their calls get the usual `no_route`.
10. Making or lifting a block never changes my grants with anyone else, and a withdrawal never changes another trip's grant, or a block.
11. A write that succeeded is never done again when it's repeated within a day with its key, whichever of dispatch's tokens sends it.
12. Other people's trips opening, ending or reopening never leave me unable to block someone for want of memory, even after a restart.

## Other rules
- A person is their phone number, so someone who both rides and drives has one set of stand-ins.
- A conversation is two people on one trip id. They don't share a stand-in across trips, but may get their own back while it cools, even after their grant was withdrawn or forgotten. It then cools afresh when it next stops.
- A number stops working, and starts to cool for its two people alone, when its grant closes or is withdrawn, the driver is replaced, a block takes it, or a reopening moves its open grant to another.
- A trip remembers the number that a block took even after that has cooled, but not after a change of driver.
- Only a block or a withdrawal closes a grant early, and a closed grant's `stand_in` is null.
- Once a trip has ended, its driver can't be changed, and only a reopening gets it a number. Ending it again changes nothing, even once it has been reopened, but reopening it again extends the time.
- Asking for a grant again returns it as it is, even if it has closed or the two are blocked. After a change of driver, the request has to name the new one.
- From the moment that a grant is withdrawn or its retention ends, every route treats the trip as having no grant, so its id can be used again and no block lists it.
- Each new block cuts off the two's open grants, so a second one closes a grant whose trip has ended since the first. Sending a block again changes nothing.
- A number that has left `POOL` keeps working for its open grants, but isn't picked again. Its owner can then join a trip or a block.
- A changed period only applies to later writes, and times that are saved stay as they are.
- `grant_exists` and `block_exists` come before `same_person` and `party_is_stand_in`. Every other refusal comes before `blocked`, except `no_number_free` and then want of memory, which is the last. A request that changes nothing only gets 507 if it has a new key to keep.
- A token that's in both lists counts only as dispatch's.
