// The routes that dispatch calls. replies.stet makes their replies, which hold no real number.
import error { Error }
import json { Json }
import settings
import server/http { Request, Response, WithSlashes }
import server/saved_state { Database }
import server/verbs { Verbs }
import ./block { BlockId }
import ./callers { Dispatch }
import ./grant { TripId }
import ./numbers { RealNumber }
import ./policy { Policy }
import ./replies { BlockCommand, Command }
import ./room
import ./state { State, database, keeps_grants }

pub fn add_routes(edit router: http.Router<Text>) {
  router.write("PUT /grants/:trip*", open_grant)
  router.read("GET /grants/:trip*", show_grant)
  router.write("DELETE /grants/:trip*", withdraw)
  router.write("PUT /grants/:trip*/driver", change_driver)
  router.write("POST /grants/:trip*/end", end_trip)
  router.write("POST /grants/:trip*/reopen", reopen)
  router.write("PUT /blocks/:block*", make_block)
  router.read("GET /blocks/:block*", show_block)
  router.write("DELETE /blocks/:block*", lift_block)
}

// A trip's id or a block's. Dispatch chooses them, so they may have slashes, which a plain `:trip`
// would refuse.
type IdInPath = WithSlashes where TripId.of(it.text) is not none

data Parties is Json { rider: RealNumber, driver: RealNumber }

fn open_grant(by: Dispatch, request: Request, trip: IdInPath, parties: Parties) -> Response {
  save_grant(by, request, trip.text, :open_grant(parties.rider, parties.driver))
}

fn show_grant(_: Dispatch, trip: IdInPath) -> Response {
  claim if fails Error(failure) {
    any replies.show failed Error(refusal) { identical(failure, refusal) }
  }

  replies.show(database.state(), trip.text, Clock.now())
}

data NewDriver is Json { driver: RealNumber }

fn change_driver(by: Dispatch, request: Request, trip: IdInPath, new: NewDriver) -> Response {
  save_grant(by, request, trip.text, :change_driver(new.driver))
}

fn end_trip(by: Dispatch, request: Request, trip: IdInPath) -> Response {
  save_grant(by, request, trip.text, :end_trip)
}

fn reopen(by: Dispatch, request: Request, trip: IdInPath) -> Response {
  save_grant(by, request, trip.text, :reopen)
}

fn withdraw(by: Dispatch, request: Request, trip: IdInPath) -> Response {
  save_grant(by, request, trip.text, :withdraw)
}

fn save_grant(by: Dispatch, request: Request, trip: TripId, command: Command) -> Response {
  claim if fails Error(failure) {
    (any Database<State>.write failed Error(refusal) { identical(failure, refusal) })
      or (any replies.refuse_stale_repeat failed Error(refusal) { identical(failure, refusal) })
  }

  // A change can't measure memory. But only the change may refuse, since a repeat skips it, and
  // still has to get its first reply.
  is_short = room.is_short_for(command)
  response = database.write(request, by.caller, (state, tx) => {
    claim if succeeds {
      last replies.carry_out returned reply and identical(result, reply)
    }

    claim if fails Error(failure) {
      (any replies.carry_out failed Error(refusal) { identical(failure, refusal) })
        or (is_short and identical(failure, room.refusal()))
    }

    claim command is :withdraw or keeps_grants(old state, state, tx.now)

    // Read this inside the change, where a proof knows that the store's rules see the same periods.
    policy = settings.Given<Policy>.get().with_pool_rotated()

    room.purpose_of(command).offer_reserve(edit tx)
    before = state.grants.get(trip)
    reply = replies.carry_out(edit state, policy, trip, command, tx.now)
    if is_short and room.is_needed_by(request, before, state.grants.get(trip)) {
      fail room.refusal()
    }

    reply
  })

  if response.is_repeat {
    replies.refuse_stale_repeat(database.state(), trip, command, Clock.now())
  }

  response
}

fn make_block(by: Dispatch, request: Request, block: IdInPath, parties: Parties) -> Response {
  save_block(by, request, block.text, :make(parties.rider, parties.driver))
}

fn show_block(_: Dispatch, block: IdInPath) -> Response {
  claim if fails Error(failure) {
    any replies.show_block failed Error(refusal) { identical(failure, refusal) }
  }

  replies.show_block(database.state(), block.text)
}

fn lift_block(by: Dispatch, request: Request, block: IdInPath) -> Response {
  save_block(by, request, block.text, :lift)
}

fn save_block(by: Dispatch, request: Request, id: BlockId, command: BlockCommand) -> Response {
  claim if fails Error(failure) {
    (any Database<State>.write failed Error(refusal) { identical(failure, refusal) })
      or (any replies.show_block failed Error(refusal) { identical(failure, refusal) })
  }

  database.write(request, by.caller, (state, tx) => {
    claim if succeeds {
      last replies.carry_out_on_block returned reply and identical(result, reply)
    }

    claim if fails Error(failure) {
      any replies.carry_out_on_block failed Error(refusal) { identical(failure, refusal) }
    }

    claim keeps_grants(old state, state, tx.now)

    room.purpose_of_block(command).offer_reserve(edit tx)
    replies.carry_out_on_block(edit state, settings.Given<Policy>.get(), id, command, tx.now)
  }) catch Error { cause: :already_done, .. } {
    // It's a repeat, but its first reply listed too many trips for the store to keep.
    replies.show_block(database.state(), id)
  }
}
