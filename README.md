# Borrowed Phone Numbers

This HTTP service lets riders and drivers call each other without learning each other's numbers. Dispatch tells it about each trip, and the phone system asks it where each call goes.

- A **stand-in** is a number from a small pool, which both people dial in place of the other's real number. One stand-in serves many people at once, but only one conversation for each of them.
- A **grant** lends a stand-in to one trip's rider and driver. It follows changes of driver, lingers briefly after the trip ends and then closes. It can be reopened for lost property.
- **Cooling** is the time after a stand-in stops working for someone, a day by default. Until it's over, they aren't lent that number for another conversation, even if the pool has run out, so a late call can't reach a stranger.

## Running a trip

Build the server, and start it with one stand-in and a token for each system:

    stet build
    DISPATCH=$(openssl rand -hex 16) PHONES=$(openssl rand -hex 16)
    POOL=+14155550901 DISPATCH_TOKENS=dispatch:$DISPATCH PHONE_TOKENS=phones:$PHONES tmp/main &

Once it prints `ready`, open a grant for the trip. Each reply is shown as a comment.

    curl -X PUT 127.0.0.1:8080/grants/trip-1 --oauth2-bearer $DISPATCH -H 'idempotency-key: open-1' \
      --json '{"rider":"+14155550101","driver":"+14155550201"}'
    # {"trip":"trip-1","status":"active","stand_in":"+14155550901","closes_at":null}

When the rider dials the stand-in, the phone system asks where the call goes:

    curl 127.0.0.1:8080/calls/route --oauth2-bearer $PHONES \
      --json '{"caller":"+14155550101","stand_in":"+14155550901"}'
    # {"connect_to":"+14155550201","caller_id":"+14155550901"}

End the trip. The two can still call each other until `closes_at`, which is ten minutes later.

    curl -X POST 127.0.0.1:8080/grants/trip-1/end --oauth2-bearer $DISPATCH -H 'idempotency-key: end-1'
    # {"trip":"trip-1","status":"lingering","stand_in":"+14155550901","closes_at":"…"}

Stop the server with `kill $!`. It keeps its data in the folder `data`.

## The API

Phone numbers are in E.164, as in `+14155550123`. Dispatch chooses the ids of trips and blocks, and the two kinds never collide. An id has up to 200 bytes and is percent-encoded, so a slash is `%2F`. It can't be a lone U+FFFD, or have a control character, or a part that's just `.` or `..` when it's split at `/`, `\` and `;`. Ids and the names of unknown fields are sent back as they came, so never put a real number in one.

### Grants

| Dispatch sends | Body | What happens |
|-|-|-|
| `PUT /grants/:trip` | `{rider, driver}` | Opens a grant (201), or returns the one that these two already have (200) |
| `GET /grants/:trip` | | Shows the grant |
| `PUT /grants/:trip/driver` | `{driver}` | Cuts the old driver off, and picks **another stand-in**. If none is free, the status is `needs_number`, so send it again later with a new key |
| `POST /grants/:trip/end` | | Ends the trip, and lets the grant linger |
| `POST /grants/:trip/reopen` | | Reopens an ended trip's grant with its last driver, on its last stand-in if that's still in the pool and free |
| `DELETE /grants/:trip` | | Withdraws a mistaken grant, if its trip hasn't ended. Its calls stop at once, it's returned as `closed`, and its id can be used again with a new key |

Each returns `{trip, status, stand_in, closes_at}`, which is safe to show to either party. The status is `active`, `needs_number`, `lingering`, `reopened` or `closed`.

- A grant stays open until its trip is ended or it's withdrawn, and no route lists the open ones. **An ending that arrives before its opening gets 404, and leaves the grant open.**
- **A change of driver that's refused leaves the old driver connected,** and it's they whom a reopening connects.
- A withdrawn grant's stand-in still cools for its rider and its driver, so the corrected trip needs another number, and may get `no_number_free`.
- Once a trip has ended, a mistyped rider or driver can't be put right, and a reopening connects the stranger.

### Blocks

| Dispatch sends | Body | What happens |
|-|-|-|
| `PUT /blocks/:block` | `{rider, driver}` | Blocks the two (201), or returns the block that they already have under this id, in either order (200) |
| `GET /blocks/:block` | | Shows the block |
| `DELETE /blocks/:block` | | Lifts the block and forgets it. That connects nobody, so send the driver again or reopen the grant. Either gets back the number that the block took, if that's still in the pool and free |

A new block cuts off every open grant between two people, whichever of them rides. An ended trip's grant closes, and one that's under way is left `needs_number`. Until their last block is lifted, no call connects them, and a new grant, a reopening or a change of driver that would put or keep them together gets `blocked`.

Each returns `{block, trips}`, where `trips` lists the two's trips that haven't ended, in byte order. **Don't show either party that, or the refusal `blocked`.**

### Calls

The phone system sends `POST /calls/route` with `{caller, stand_in}`, and gets `{connect_to, caller_id}`. It has to show the callee `caller_id`, and never the caller's own number. Every call that leads nowhere gets the same `no_route`.

### Retries

Send an `idempotency-key` header with every write. **A late retry with no key is done again, and can undo a cut-off,** by bringing back a withdrawn grant or a replaced driver.

A write that succeeded isn't done again if it's repeated within a day with its key, whichever of dispatch's tokens sends it. It gets its first reply, even if the grant has changed, the id has been used again or the block has been lifted. So after a late retry, `GET` the grant or the block before you rely on it. There are three exceptions:

- A repeat gets `no_grant` if its trip no longer has a grant, unless it's the repeat of a withdrawal.
- A block's reply isn't kept if it's over 1 MiB, or over 2,000 bytes once memory is half full. Its repeat changes nothing, and is answered as `GET` would be.
- A write that was refused is run afresh. So a withdrawal that got 404 can withdraw a later grant when it's retried.

### Refusals

A refusal is `{error, message}`.

| Status | Error or cause |
|-|-|
| 400 | The body or the path is malformed, or the body has an unknown field |
| 401, 403 | The token is unknown, or is the other system's |
| 404 | `no_grant`, `no_block`, `no_route`, or `not_found` for an id that's too long |
| 409 | `no_number_free`, `grant_exists`, `block_exists`, `blocked`, `trip_ended`, `trip_not_ended`, or `key_reused` if the key was used for another request |
| 413 | `too_large`, for a body of over 65,536 bytes |
| 414 | `long_address`, for a path of over 4,096 bytes |
| 422 | `same_person`, or `party_is_stand_in` if a person's number is in the pool |
| 503 | The server is overloaded or can't save, so send the request again with its key |
| 507 | Memory or the disk is full |

## Operating it

| Setting | Default | Meaning |
|-|-|-|
| `POOL` | required | The stand-ins, with commas between |
| `DISPATCH_TOKENS`, `PHONE_TOKENS` | required | Each system's bearer tokens, as `name:token` pairs with commas between |
| `LINGER` | `10m` | How long a grant stays open after its trip |
| `COOLING` | `24h` | How long a stand-in cools |
| `REOPEN_FOR` | `24h` | How long a grant stays open for lost property |
| `RETENTION` | `90d` | How long a closed grant is kept, and so can be reopened |
| `HOST`, `PORT` | `127.0.0.1`, `8080` | Where it listens |
| `DATA` | `data` | The folder for its data, which holds real numbers |
| `DATA_THERE` | not set | With `1`, it exits with status 2 unless `DATA` already has its data |
| `STET_MEMORY` | the machine's | The limit on its memory, as in `2G` |

`GET /healthz` needs no token, and says `ok` even if nothing can be saved.

### The pool

The pool needs more numbers than a driver and a rider together use in one cooling period.

The server won't start if `POOL` has the number of someone it still knows: a party to a grant that isn't past `RETENTION` or to a block, or anyone for whom a stand-in is cooling. It exits with status 2, and names the first such number as `entry N`, counting from 1. **It would lend the number of someone it has never met or has forgotten,** so check `POOL` yourself too. Taking a number out doesn't take it from the grants that have it, and they go on showing it, perhaps to its owner's own rider.

### The clock

**The service trusts the machine's clock.** One that jumps ahead ends cooling and retention early, and putting it right doesn't bring them back. Setting it back, even by seconds, can make a closed grant show its old stand-in, which may by then lead to someone else. It can also reconnect that grant's two people, unless they're still blocked or one has since been lent the number.

### Memory

Everything is kept in memory. As that fills, writes get 507 in this order, but calls, `GET`s and repeats are still answered.

| Memory in use | What's refused |
|-|-|
| Over 67% | New grants, reopenings, and asking again for a grant with a new key |
| Over 70% | Endings too, so those trips' calls go on being routed |
| Over about 77% | Blocks and changes of driver too, and by about 80%, withdrawals |

The room above 70% is kept for cutting people off, and at 128 MB it holds about 8,000 such requests. **It can run out too, and a request that gets 507 cuts nobody off.** To make room, restart with a higher limit. Requests in flight also take memory. At 128 MB, 400 clients at once made many requests get 503, including blocks, and 100 made none.

With UUIDs as ids and keys, about this many trips fit:

| Trips | In 128 MB | In 1 GB |
|-|-|-|
| All under way, while their keys last | 140,000 | 1.2 million |
| Mostly ended, while their keys last | 80,000 | 690,000 |
| Mostly ended, with no keys | 200,000 | 1.7 million |

A start that finds memory over 67% compacts the data and loads it again, which takes about 15 seconds at 1 GB. If the disk has no room for a second copy, it logs that and carries on, perhaps with no room to cut people off.

### Keeping the data

**If the data is lost, so is every block, grant, cooling number and key.** A start in the wrong folder looks just like a first start, so give `DATA` as a full path, and **set `DATA_THERE=1` after the first start.** If the server is killed and the end of its journal is then damaged, it may start without its last writes.

To back the data up, stop the server with SIGTERM, wait for it to exit, and run `cp -a "$DATA" backup`. A copy that's made while it runs may not open. Keep the copy on another machine, and as private as the folder. To restore it, start the server with `DATA` naming a copy of the backup. Whatever was saved after the backup is undone, so make the later blocks, changes of driver, withdrawals and endings again before the phone system uses it.

### Older builds

- Older builds kept idempotency keys under the token's name. **Unless that was `dispatch`, don't retry a write from before the upgrade,** since it would be done again.
- Data that an older build filled past 70% of memory may need a higher limit.
- If an older build's block took a trip's number, the trip may not get that one back once the block is lifted.
- An older build may refuse to start on data that has had a block.

## What's checked

These are **proved**:

- A call only connects an open grant's current rider and driver, on its stand-in, and never two people who have a block. At that moment, calling back reaches the caller.
- The `stand_in` that a grant shows is the number that connects its two people, and is null if none does.
- Someone who dials a stand-in twice within a cooling period never reaches two different people. The number is free for them again exactly `COOLING` after it stops working.
- The check of the pool refuses it just when it has the number of someone who's known. After that check, no known person's number is lent.
- A successful reply has only the fields above, and a grant's stand-in is neither party's number. A refusal that depends on the grants or the blocks is one of a few fixed errors.
- A valid request to open or reopen a grant is only refused if the two are blocked or no number is free. A change of driver that succeeds cuts the old driver off from the old number, and a withdrawal cuts off both people.
- Only a withdrawal removes a grant before its retention ends. No request about a trip changes another trip's grant, and no block changes whether any other two people reach each other.

These are **only tested**, partly against a plain model of the spec:

- Each route admits the right callers, asks for the right decision and saves it, and the pool is checked before the server answers.
- Replies have the right status, times and error, and neither the log nor the library's errors hold a real number.
- Retries, full memory, the cleanup of old rows, backups and older data work as described, and saved writes survive crashes and races.

The **proofs stop** here:

- They trust Stet's store and HTTP library, and say nothing of a repeat, a panic or how long a request takes. Any write can still get 503 or 507, and then may cut nobody off.
- Those about cooling, the pool, the number that's shown and a withdrawal's cut-off assume that the clock is never set back, and all but the pool's assume that the store began empty. Periods are measured by that clock, and if `COOLING` changes, the shortest period is the one that's proved. Even with the clock set back, each save is checked, and refused if it reuses a number that's still cooling.
- They don't cover the number of someone whom the service didn't know when it was lent.
