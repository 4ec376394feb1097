# Borrowed Phone Numbers

An HTTP service that lets riders and drivers call each other through a small pool of stand-in numbers. Dispatch asks for a grant for each trip, and the phone system asks where each call goes. One stand-in serves many people at once, but only one conversation for each of them. Dispatch can also withdraw a grant that was made by mistake, and block two people from reaching each other.

## Running it

    stet build
    export POOL=+14155550901,+14155550902,+14155550903
    DISPATCH=$(openssl rand -hex 16) PHONES=$(openssl rand -hex 16)
    DISPATCH_TOKENS=dispatch:$DISPATCH PHONE_TOKENS=phones:$PHONES tmp/main &

Once it prints `ready`, open a grant, route the rider's call, and end the trip:

    STAND_IN=$(curl -s -X PUT 127.0.0.1:8080/grants/trip-1 --oauth2-bearer $DISPATCH \
      --json '{"rider":"+14155550101","driver":"+14155550201"}' | grep -o '+[0-9]*')
    curl 127.0.0.1:8080/calls/route --oauth2-bearer $PHONES \
      --json '{"caller":"+14155550101","stand_in":"'$STAND_IN'"}'
    curl -X POST 127.0.0.1:8080/grants/trip-1/end --oauth2-bearer $DISPATCH

| Setting | Default | Meaning |
|-|-|-|
| `POOL` | required | The stand-ins, with commas between |
| `DISPATCH_TOKENS`, `PHONE_TOKENS` | required | Each system's bearer tokens, as `name:token` pairs with commas between |
| `LINGER` | `10m` | How long a grant stays open after its trip |
| `COOLING` | `24h` | How long a number that has stopped working for a caller isn't lent to them again |
| `REOPEN_FOR` | `24h` | How long a grant stays open for lost property |
| `RETENTION` | `90d` | How long a closed grant is kept, and so can be reopened |
| `HOST`, `PORT`, `DATA` | `127.0.0.1`, `8080`, `data` | Where it listens, and the folder for its data, which holds real numbers |
| `DATA_THERE` | not set | With `1`, it won't start unless `DATA` already has its data |

The pool needs more numbers than a driver and a rider together use in one cooling period.

The server won't start if `POOL` has the number of someone it still knows: the rider or driver of a grant that isn't past `RETENTION`, either person of a block, or anyone for whom a stand-in is still cooling. It exits with status 2, and names the first such number as `entry N`, counting from 1. **It can't recognize someone it has never met or has forgotten,** and would lend their number like any other, so check `POOL` yourself too. Once a number has left `POOL` its owner may join a trip or a block, but the grants that already had it go on showing it until they close or move, perhaps to the owner's own rider.

### When memory fills

Everything is kept in memory, whose limit is `STET_MEMORY`, as in `STET_MEMORY=2G`, or else the machine's. As it fills, writes get 507 `memory` in this order. Calls are still routed, grants and blocks are still shown, and repeats still get their replies.

| Memory in use | What's refused |
|-|-|
| Over 67% | New grants and reopenings, and asking again for a grant with a new key |
| Over 70% | Endings too, so those trips' calls go on being routed |
| Over about 77% | Blocks and changes of driver too, and by about 80%, withdrawals |

So the room above 70% is kept for cutting people off, even across a restart. **That room can run out too,** and a request that gets 507 cuts nobody off. At 128 MB it holds about 8,000 such requests with keys, or more. To make room, restart with a higher limit, which data that an older build filled needs too.

With UUIDs as ids and keys, about this many trips fit:

| Trips | In 128 MB | In 1 GB |
|-|-|-|
| All under way, while their idempotency keys last | 140,000 | 1.2 million |
| Opened and mostly ended, while their idempotency keys last | 80,000 | 690,000 |
| Opened and mostly ended, with no keys | 200,000 | 1.7 million |

A start that finds memory over 67% compacts the data and loads it again, since the first load can take a fifth more memory than the data needs. That takes about a second at 128 MB, and 15 at 1 GB. If the disk has no room for a second copy, it logs that and carries on, perhaps with no room to cut people off.

Requests that are in flight take memory too. At 128 MB, 400 clients at once made many requests get 503, including blocks, and 100 made none. Send such a request again with its key.

### Keeping the data

**If the data is lost, so is every block, grant, cooling number and idempotency key.** Blocked people can then be given a grant, calls on open grants lead nowhere, a number can be lent for a new conversation before it has cooled, and a retried write is done again.

The server can't tell a first start from a start in the wrong folder, and begins with no data in both. So give `DATA` as a full path, and **set `DATA_THERE=1` after the first start.** If the folder has no data, it then exits with status 2 and an error that names `DATA_THERE`.

To back the data up, stop the server with SIGTERM, wait for it to exit, copy the whole folder with `cp -a "$DATA" backup`, and start it again. A copy that's made while it runs may not open. Keep the copy on another machine, and as private as the folder, since it holds real numbers. To restore it, stop the server and start it with `DATA` naming a copy of the backup. Whatever was saved after the backup is lost or undone, so make the later blocks, changes of driver, withdrawals and endings again before the phone system uses it.

If the server is killed and the end of its journal is then damaged, it may start without the last writes, taking them for unfinished.

An older build may refuse to start on data that has had a block.

## API

Numbers are in E.164, as in `+14155550123`. `:trip` is dispatch's own id, of up to 200 bytes, and is percent-encoded, so a slash is `%2F`. It can't be a lone U+FFFD, or have a control character or a part that's just `.` or `..` when it's split at `/`, `\` and `;`.

| Dispatch sends | Body | What happens |
|-|-|-|
| `PUT /grants/:trip` | `{rider, driver}` | Opens a grant (201), or returns the one that these two already have (200) |
| `GET /grants/:trip` | | Shows the grant |
| `PUT /grants/:trip/driver` | `{driver}` | Cuts the old driver off, and picks **another stand-in**. If none is free the status is `needs_number`, so send it again later |
| `POST /grants/:trip/end` | | Ends the trip, and lets the grant linger |
| `POST /grants/:trip/reopen` | | Reopens an ended trip's grant, on its last stand-in if that's still free |
| `DELETE /grants/:trip` | | Withdraws the grant of a trip that hasn't ended, and returns it as `closed` at that moment. Its calls stop at once, and the trip then has no grant |

Each returns `{trip, status, stand_in, closes_at}`, which is safe to show to either party. The status is `active`, `needs_number`, `lingering`, `reopened` or `closed`. A write that succeeded and is repeated within a day, with the same `idempotency-key` header, gets its first reply, even if the grant has changed since, or 404 `no_grant` if it has been withdrawn or its retention has ended, and the trip has no new one. So use a new key to retry a `needs_number`, and after a late retry, `GET` the grant before you show its number. A repeat may get its first reply even after its id has been used again, and that reply is then about the earlier grant.

A withdrawn trip's id can be used again at once, with a new key. **Its stand-in still cools for its rider and its driver,** who may have used it, so the corrected trip gets another number, or `no_number_free` if there's none. Anyone else can be lent it at once, and so can the same two under the same id. A withdrawal that succeeded and is repeated within a day with its key gets its first reply, and never withdraws a later grant. One that was refused, or has no key, is run again.

`:block` is dispatch's own id too, such as a complaint's. It has the same form as `:trip`, but the two kinds never collide.

| Dispatch sends | Body | What happens |
|-|-|-|
| `PUT /blocks/:block` | `{rider, driver}` | Blocks the two (201), or returns the block that they already have under this id, in either order (200) |
| `GET /blocks/:block` | | Shows the block |
| `DELETE /blocks/:block` | | Lifts the block and forgets it. That connects nobody, so send the driver again or reopen the grant. Either gets the number that the block took, if that's still in `POOL` and free for both |

Each returns `{block, trips}`, where `trips` has the ids of the two's trips that haven't ended, in byte order. **Don't show either party that, or the refusal `blocked`.** A new block cuts off every open grant between the two, whichever of them rides: an ended trip's closes, and one that's under way is left `needs_number`. Until their last block is lifted, no call connects them, and a new grant, a reopening or a change of driver that would put or keep them together gets 409 `blocked`. A write that's repeated within a day with its key gets its first reply, even if the block has since been lifted or a trip that it lists is gone, so after a late retry, `GET` the block. **There's no room to keep a first reply of over 2,000 bytes once memory is half full,** or ever one of over 1 MiB. Its repeat then changes nothing, and is answered as `GET` would be: 200 with the block that the id has now, or 404 `no_block`.

**An idempotency key is dispatch's, whichever of its tokens sends it,** even after a restart has replaced them all. Another request under the same key gets 409 `key_reused`. Older builds kept keys under the token's name, and **their keys are only remembered if it was named `dispatch`.** So if it had another name, don't retry a write from before the upgrade, since it would be done again.

The phone system sends `POST /calls/route` with `{caller, stand_in}`, and gets `{connect_to, caller_id}`. It has to show the callee `caller_id`, and never the caller's own number. `GET /healthz` needs no token, and says `ok` even if nothing can be saved.

A refusal is `{error, message}`: 400 for a malformed body, 401 or 403 for the wrong token, 404 `no_grant`, `no_block` or `no_route`, 409 `no_number_free`, `grant_exists`, `block_exists`, `blocked`, `trip_ended`, `trip_not_ended` or `key_reused`, 422 `same_person` or `party_is_stand_in`, or 507 when there's no room.

## What's checked

**Proved of calls,** whatever any route or job has saved:
- A call only connects an open grant's current rider and driver, on its stand-in. At that moment, calling back reaches the caller.
- No call connects two people who have a block, even if the clock has been set back. No open grant between them has a number.
- Someone who dials a stand-in twice within a cooling period never reaches two different people. Nor is that stand-in theirs on two trips within the period.
- An open grant's stand-in works in both directions.
- A number is free again for its two people exactly `COOLING` after it stops working. Until then, only the same two can get it back, under the same trip id. It stops when its grant closes or is withdrawn, its driver is replaced, a block takes it away or a reopening moves its open grant to another. Only a trip that's under way holds one with no end.
- Only a block or a withdrawal closes a grant early. Only a block or a change of driver leaves an open grant with no number.
- While a grant keeps its driver, it only gets another number if its last one has left `POOL` or isn't free for both. That includes one that a block took, unless an older build made the block.
- A grant keeps its rider. Once its trip has ended, it isn't removed before the saved end of its retention, and can't be reopened after that.

**Proved of the pool:**
- The check at the start refuses a pool just when it has the number of someone who's still known, and finds the first one.
- Once that has passed, nobody whose number is in the pool becomes known, and a grant only ever gets a number from the pool. So no known person's number is lent.

**Proved of dispatch's requests,** in the functions that decide them:
- A valid request for a new grant or a reopening is refused if the two are blocked. Otherwise it gets a number from the pool, unless none is free for both. A number isn't free for someone if it's their own, or is in use or cooling for another conversation of theirs.
- Until its trip ends, a grant's driver can always be changed, even if no number is free, unless the new driver's number is the rider's or is in `POOL`, or the two are blocked. The old driver is then cut off from the grant's old number.
- Ending a trip that has a grant always succeeds, and the first time sets it to close after `LINGER`. Reopening sets it to close after `REOPEN_FOR`, unless it was to close later. Either way, its retention ends `RETENTION` after it closes.
- Withdrawing a grant succeeds just when its trip hasn't ended, and removes it. Its rider and driver then reach nobody on its number until it's lent to them again, and every other call leads where it did. No other request, and no cleanup, removes a grant before its retention ends.
- From the moment that a grant's retention ends, each request treats its trip as having no grant.
- A valid request for a new block always succeeds. It closes the open grants of the two's ended trips at that moment, with `RETENTION` counted from it, takes the numbers of their trips that are under way, and changes no other grant. Sending it again changes nothing.
- Lifting a block removes just that block, changes no grant and connects nobody. No other request changes or removes a block.
- Making or lifting a block never changes whether any other two people reach each other.
- A refusal changes nothing, and no request about a trip changes another trip's grant.

**Proved of what the routes send:**
- The phone system is told the callee, and the dialed stand-in to show them, and nothing else. Every call that leads nowhere gets the same refusal.
- A block's reply is its id, and the ids of just those trips of its two people that haven't ended. Their order is only tested.
- A withdrawal's reply is the trip's id, `closed`, no stand-in and the time of the change.
- Every other reply to dispatch is a grant's `{trip, status, stand_in, closes_at}`. The two real numbers affect only which stand-in was free, and that stand-in is neither of them.
- The `stand_in` that's shown is the number that connects the trip's rider and driver at that moment, and is null if none does.
- When dispatch is refused because of the grants or the blocks, it gets one of ten fixed errors, so none holds a real number. That it gets the right one is only tested.

**Where the proofs stop:**
- They trust Stet's store and HTTP library, and don't cover a refusal that the library makes. So even a request that "always succeeds", such as a block, can get 507 when memory or the disk is full, and then cuts nobody off. An opening, an ending or a reopening gets it sooner, to keep room for those that cut people off.
- They don't cover a repeat with an idempotency key, whose reply may be out of date, or a request that panics, or how long one takes.
- For dispatch's requests, they cover the decision. That a route asks for the right one, and saves just what was decided, is only tested.
- Every period is measured by the machine's clock, so one that jumps ahead cuts it short. If `COOLING` changes, the shortest period is the one that's proved.
- The proofs of the pool assume that the clock is never set back. So do these, which also assume that the store began empty:
  - Numbers cool for the right time.
  - An open grant's number works, and is the one that's shown.
  - A blocked pair's open grants have no number, and lifting a block connects nobody.
  - A withdrawn grant's two people reach nobody on its number.
- The ids of trips and blocks are sent back as they came, and so is the name of an unknown field in a body, so dispatch mustn't put a real number in those.
- They don't cover the number of someone whom the service had never met or had forgotten when it was lent. Its grants keep that number even if its owner joins a trip or a block after it has left `POOL`.

**Also checked at every save,** even if the clock has been set back: that no number is reused before it has cooled, that a grant keeps its rider, and that an ended trip's grant isn't removed early or reopened past its retention.

**Only tested:**
- The server checks its pool before it answers, and what a refused start prints.
- Who may call each route, and that it passes on its path and body, the latest state, the time and the operator's settings.
- A reply's `status`, `closes_at` and HTTP status, unless it's a withdrawal's.
- A repeated write changes nothing, whichever of dispatch's tokens sends it. One to a block whose first reply wasn't kept shows the block.
- A repeated write is refused once its grant is gone. A repeated withdrawal gets its first reply, and leaves a later grant alone.
- The library's errors and the logs hold no real number.
- The format of numbers and settings, and which free number is picked when a grant has no last one to go back to.
- The cleanup does remove old rows, and leaves blocks alone.
- What's refused as memory fills, and that people can then be cut off or blocked, and grants withdrawn, even after a restart.
- Blocks apply to older data, and don't slow as other people's grants pile up.
- Saved grants, withdrawals and blocks survive crashes and races.
- `DATA_THERE=1` refuses a start with no data, and a stopped server's folder can be copied and used.

The tests also compare the whole server's replies with a plain model of the spec, across restarts that change `POOL` and the periods.
