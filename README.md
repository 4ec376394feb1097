# Borrowed Phone Numbers

An HTTP service that lets riders and drivers call each other through a small pool of stand-in numbers. Dispatch asks for a grant for each trip, and the phone system asks where each call goes. One stand-in serves many people at once, but only one conversation for each of them.

## Running it

    stet build
    export POOL=+14155550901,+14155550902,+14155550903
    DISPATCH=$(openssl rand -hex 16) PHONES=$(openssl rand -hex 16)
    DISPATCH_TOKENS=dispatch:$DISPATCH PHONE_TOKENS=phones:$PHONES tmp/main &

Once it prints `ready`, open a grant, route the rider's call, and end the trip:

    STAND_IN=$(curl -s -X PUT 127.0.0.1:8080/grants/trip-1 --oauth2-bearer $DISPATCH \
      --json '{"rider":"+14155550101","driver":"+14155550201"}' | grep -o '+[0-9]*')
    curl 127.0.0.1:8080/calls/route --oauth2-bearer $PHONES \
      --json '{"caller":"+14155550101","stand_in":"'$STAND_IN'"}'
    curl -X POST 127.0.0.1:8080/grants/trip-1/end --oauth2-bearer $DISPATCH

| Setting | Default | Meaning |
|-|-|-|
| `POOL` | required | The stand-ins, with commas between |
| `DISPATCH_TOKENS`, `PHONE_TOKENS` | required | Each system's bearer tokens, as `name:token` pairs with commas between |
| `LINGER` | `10m` | How long a grant stays open after its trip |
| `COOLING` | `24h` | How long a number that has stopped working for a caller isn't lent to them again |
| `REOPEN_FOR` | `24h` | How long a grant stays open for lost property |
| `RETENTION` | `90d` | How long a closed grant is kept, and so can be reopened |
| `HOST`, `PORT`, `DATA` | `127.0.0.1`, `8080`, `data` | Where it listens, and the folder for its data, which holds real numbers |

The pool needs more numbers than a driver and a rider together use in one cooling period.

## API

Numbers are in E.164, as in `+14155550123`. `:trip` is dispatch's own id, of up to 200 bytes.

| Dispatch sends | Body | What happens |
|-|-|-|
| `PUT /grants/:trip` | `{rider, driver}` | Opens a grant (201), or returns the one that these two already have (200) |
| `GET /grants/:trip` | | Shows the grant |
| `PUT /grants/:trip/driver` | `{driver}` | Cuts the old driver off, and picks **another stand-in**. If none is free the status is `needs_number`, so send it again later |
| `POST /grants/:trip/end` | | Ends the trip, and lets the grant linger |
| `POST /grants/:trip/reopen` | | Reopens an ended trip's grant, on its last stand-in if that's still free |

Each returns `{trip, status, stand_in, closes_at}`, which is safe to show to either party. The status is `active`, `needs_number`, `lingering`, `reopened` or `closed`. A write that repeats an `idempotency-key` header within a day gets its first reply, so use a new key to retry a `needs_number`.

The phone system sends `POST /calls/route` with `{caller, stand_in}`, and gets `{connect_to, caller_id}`. It has to show the callee `caller_id`, and never the caller's own number. `GET /healthz` needs no token.

A refusal is `{error, message}`: 400 for a malformed body, 401 or 403 for the wrong token, 404 `no_grant` or `no_route`, 409 `no_number_free`, `grant_exists`, `trip_ended` or `trip_not_ended`, or 422 `same_person` or `party_is_stand_in`.

## What's checked

**Proved,** of the functions that decide and of every change to the store:
- A call only connects an open grant's current rider and driver, on its stand-in. At that moment, calling back reaches the caller.
- A stand-in that reaches someone now can't reach anyone else, for that caller, for a whole cooling period. Every save is also checked for this as it runs.
- An open grant's stand-in works in both directions, whatever happens on other trips.
- A grant is refused a number only if each one in the pool is in use or cooling for a party, or is a party's own. That never stops a change of driver.
- Ending a trip sets its grant to close after `LINGER`, and reopening sets it to close after `REOPEN_FOR`, unless it was to close later.
- A grant's reply doesn't depend on its real numbers, apart from which stand-in was free, and that stand-in is neither of them.

The second and third assume that the clock isn't set back. If `COOLING` changes, the shorter period is the one that's proved.

**Only tested:** that the routes pass the right values to those functions and send their answers, who may call each route, that errors and logs hold no real number, the format of numbers and settings, which free number is picked, when old rows are removed, and that saved grants survive crashes and races. The tests also compare the whole server with a plain model of the spec.
