# Reviews

## 2027-01-08, at 1124a12

R is `+14155550101`, Q `+14155550102`, D `+14155550201`, E `+14155550202`, X `+14155550901` and Y `+14155550902`.

**Tried,** on the built server: odd ids, paths, bodies, keys, tokens and periods; 19,000 random writes and repeats with short periods and 100 kills, checking every call after each; 500 races of two withdrawals, an ending, a change of driver and a block; a pool of 9,000 numbers used up; full memory at 64 to 256 MB, with restarts; a second copy, and a journal cut short, which both refuse to start. A wrong clock was tried in scenes. With a right clock, no call reached the wrong person, no number was reused early, and no saved write was lost.

### Bugs, worst first

1. **A withdrawal that's repeated with dispatch's other token withdraws a later grant.**
   - Input: `POOL` is X and Y, and `DISPATCH_TOKENS` is `a:A,b:B`, as while a token is being replaced. With A, open t1 for Q and D (key k1), withdraw it (k2), and open t1 for R and D (k3). Repeat the withdrawal with k2 and token B.
   - Right: its first reply, with t1 still `active`. The ticket, README.md and NOTES.md say that a repeat with its key "never withdraws a later grant", and none of them ties a key to a token.
   - Seen: 200 with a new `closes_at`, and t1 is then 404 `no_grant`. Repeating the opening with k1 and B then gets 201, and gives the stranger Q a working grant with D again. Two tokens that have the same name don't show this.
2. **After a restart with full memory, blocks and changes of driver can be refused, though the reserve has hardly been used.** Seen in just one of 13 runs like this one, so expect to need several tries.
   - Input: `STET_MEMORY=128M`, and 30 numbers. From 16 clients, open trips with UUIDs as ids and keys, and end 19 in 20, until new ones get 507 (about 92,000). Send 20 each of endings, withdrawals, blocks and changes of driver, with keys, which all succeed. Kill the server, start it with the same settings, and send 20 more of each.
   - Right: they succeed, as before the restart. README.md says that once memory is full "a reserve lets drivers be changed … and blocks be made".
   - Seen: the endings and withdrawals succeeded, but all 20 blocks and all 20 changes of driver got 507 `memory`, and so did 20 more of each after a second restart.
3. **Once memory is half full, a repeated write to a block that has a long reply gets 409.** It's rare, and the block itself is saved.
   - Input: `STET_MEMORY=128M`, and 30 numbers. Open ten trips for R and D, with ids of 200 bytes. Add 70,000 other trips as in bug 2. `PUT` a block for R and D with a key, and repeat it.
   - Right: the first reply, 201 with the ten trips. NOTES.md says "A repeated write to a block gets its first reply for a day".
   - Seen: 409 `already_done`, which README.md doesn't list. With 60,000 other trips, the repeat gets its first reply.

### Gaps that could hurt a user, for the owner to decide

README.md or NOTES.md names each of these, apart from the reserve's size. Each was seen.

- **The reserve runs out, and ending trips uses it up.** With 128 MB full of trips under way, about 9,000 endings succeeded. Then every block and change of driver got 507, and after a restart so did each withdrawal that had a key. The calls that those were to stop go on being routed.
- **A withdrawal that got 404 can withdraw a later grant when it's retried with its key.** Withdraw t1 with k (404), open t1, and repeat with k: the new grant is gone.
- **A late repeat of a withdrawn grant's opening looks like success once the id is in use again.** It gets 201 `active` on X, where the trip is now on Y, and X leads nowhere. A withdrawal makes this likely, since its purpose is to reuse the id.
- **A late repeat of a lifted block gets 201,** though the two aren't blocked, and can be given a grant and call each other.
- **The corrected trip can be left with no number.** With `POOL` X, withdraw t1 for R and D, and ask for it for Q and D: `no_number_free`. The ticket says that the number "goes straight back to the pool". This is NOTES.md's open question.
- **A refused change of driver leaves the old driver connected.** With R and E blocked, sending E for R and D's trip gets `blocked`. D still reaches R, and it's D whom a reopening connects.
- **A rider can be shown their driver's real number, if it was once in `POOL`.** Open t1 for R on X, restart with `POOL` Y, and open t2 for R with X as the driver. t1 goes on showing X.
- **A wrong clock.** A jump of 25 hours ahead ends cooling at once, so R is lent X for E straight after D. Once the clock is put right, R and D's trip shows X again, which now takes R to E. A step back of only 5 seconds, just after a block is made and lifted, reconnects an ended trip's two people.

## 2027-01-08, a second review, at 118d02c

The code hasn't changed since the review above, and the names are the same.

**Tried,** on the built server: reopenings after blocks; keys on writes that change nothing; ids that might collide once decoded; each data file removed, emptied or damaged; the data folder replaced while in use, or reached through a link; a file that can't grow; two older builds' data, and going back to the last build before blocks; SIGTERM under load; a log that nobody reads; 5,000 bad tokens; 200,000 trips with a retention of a second; filling memory, letting it all expire and filling it again; each kind of request with full memory, at 64 to 512 MB, and cutting people off at 1 GB; and README.md's example and its figures for memory, which hold. No call was crossed, and no reply to dispatch that I read showed a party's number.

### Bugs

1. **After a block, a reopening doesn't go back to the trip's last stand-in, though that's free.** It's a small one, and needs a block that was made while the trip was under way.
   - Input: `POOL` is X and Y. Open t1 for R and D, and say that it gets X. Block the two, lift the block, end t1 and reopen it.
   - Right: `reopened` on X. README.md says that a grant reopens "on its last stand-in if that's still free". X is free for these two on this trip, and they do get it if it's all of `POOL`. It's also the only number in their call histories. NOTES.md says only that they "may" get it back.
   - Seen: `reopened` on Y in 11 runs of 20. R calling X then gets `no_route`, and since X is cooling too, a new trip for R and E gets `no_number_free`. With 30 numbers, 39 of 40 such reopenings moved. If the trip ended before the block, none of 40 did.

**Bug 2 of the review above was seen again,** in one of 13 runs, so it isn't confined to 128 MB. With `STET_MEMORY=512M`, open and end trips with keys until new ones get 507 (about 368,000), go on trying for 3 seconds, and kill and restart the server. All 20 blocks and all 20 changes of driver got 507, and again after a second restart. Eight more runs at 512 MB and 1 GB didn't repeat it. After a restart, the log's figure for the memory in use ranged from 346 to 373 MB for nearly the same number of trips.

### More gaps that could hurt a user, for the owner to decide

Each was seen. The first four follow from README.md or NOTES.md, and neither names the rest.

- **An ending that arrives before its opening leaves the grant open for good.** End t1 (404), and then open it: D reaches R until dispatch ends it again. No route lists open grants, so dispatch can't find one that it has lost track of.
- **A late retry with no key undoes a cut-off.** Open t1 for Q and D, withdraw it, and send the opening again: the stranger Q reaches D. A late change of driver brings the replaced one back in the same way. Keys are optional, and README.md's example sends none.
- **A mistyped rider can't be put right once the trip has ended.** Withdrawing gets `trip_ended`, and asking for R gets `grant_exists`. A reopening for lost property then connects D to the stranger.
- **A person's number that's put in `POOL` by mistake is lent out, if the service hasn't met them.** With Q in `POOL`, R and D are shown Q's number, and Q's own trip gets `party_is_stand_in`.
- **Lost property is refused when memory is full.** A reopening with a key gets 507, and so does asking again, with a new key, for a grant that exists. README.md says that only of new grants.
- **A start with the wrong `DATA` forgets every block and cooling number.** The default is relative, so starting in another folder would do the same. Blocked R and D were given a grant and connected. The log warns of it, and `DATA_THERE=1` refuses such a start, but README.md mentions neither that nor backups.
- **A journal whose end is zeroed after a kill is taken for a write that never finished.** With its last quarter zeroed, the server started without a block that had got 201, and D reached R. The log spoke only of 47 incomplete bytes. After a clean stop, the same damage refuses the start.
- **`/healthz` says `ok` while nothing can be saved.** After the data folder was replaced under a running server, every block got 503 for the 14 seconds that I watched, so the calls that it was to stop weren't cut off.
