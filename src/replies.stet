// Every reply and refusal that dispatch gets about a grant or a block. Nothing here uses a port.
import error
import server/http { Response }
import ./block { Block, BlockId, BlockView }
import ./exchange { Refusal }
import ./grant { TripId, View }
import ./numbers { RealNumber }
import ./policy { Policy }
import ./state { State, keeps_numbers_reserved, leases_end_on_time }

pub type Command =
  | open_grant(rider: RealNumber, driver: RealNumber)
  | change_driver(RealNumber)
  | end_trip
  | reopen
  | withdraw

pub fn carry_out(
  edit state: State,
  policy: Policy,
  trip: TripId,
  command: Command,
  now: Moment,
) -> Response {
  claim if succeeds {
    if command is :withdraw {
      shows_withdrawal(result, trip, now)
    } else {
      shows_grant(result, state, trip, now)
    }
  }

  claim if fails error.Error(failure) { is_fixed_refusal(failure) }

  // The exchange is given the command as it came, and nothing else can refuse it.
  claim match command {
    :open_grant(rider, driver) => exchange.open_grant(_, policy, trip, rider, driver, now) called
    :change_driver(driver) => exchange.change_driver(_, policy, trip, driver, now) called
    :end_trip => exchange.end_trip(_, policy, trip, now) called
    :reopen => exchange.reopen(_, policy, trip, now) called
    :withdraw => exchange.withdraw(_, policy, trip, now) called
  }

  claim fails
    == (exchange.open_grant failed
      or exchange.change_driver failed
      or exchange.end_trip failed
      or exchange.reopen failed
      or exchange.withdraw failed)

  // The store's two hardest rules are much quicker to prove here, a command at a time.
  claim keeps_numbers_reserved(old state, state, now, policy.cooling) by { cases command }
  claim leases_end_on_time(old state, state, now, policy.cooling) by { cases command }

  status: http.Success = if state.grant(trip, now) is not none { 200 } else { 201 }
  view = match command {
    :open_grant(rider, driver) =>
      exchange.open_grant(edit state, policy, trip, rider, driver, now).view(trip, now)
    :change_driver(driver) =>
      exchange.change_driver(edit state, policy, trip, driver, now).view(trip, now)
    :end_trip => exchange.end_trip(edit state, policy, trip, now).view(trip, now)
    :reopen => exchange.reopen(edit state, policy, trip, now).view(trip, now)
    :withdraw => {
      exchange.withdraw(edit state, policy, trip, now)
      View.of_withdrawal(trip, now)
    }
  } catch refusal {
    fail refused(refusal)
  }

  http.json_of(status, view)
}

pub fn show(state: State, trip: TripId, now: Moment) -> Response {
  claim succeeds == (state.kept_grant(trip, now) is not none)
  claim if succeeds { shows_grant(result, state, trip, now) }
  claim if fails error.Error(failure) { is_fixed_refusal(failure) }

  grant = state.grant(trip, now) else fail refused(:no_grant)
  http.json_of(200, grant.view(trip, now))
}

// The first reply to an idempotency key may outlast its grant, and mustn't show it once it's gone.
// A withdrawal's reply only says that it's gone, so it's never stale.
pub fn refuse_stale_repeat(state: State, trip: TripId, command: Command, now: Moment) {
  claim succeeds == (command is :withdraw or state.kept_grant(trip, now) is not none)
  claim if fails error.Error(failure) { is_fixed_refusal(failure) }

  if command is not :withdraw and state.grant(trip, now) is none { fail refused(:no_grant) }
}

// The whole reply, with its headers, is made from the view of the trip's saved grant.
// guarantees.stet proves that a view tells nothing of the parties.
spec fn shows_grant(reply: Response, state: State, trip: TripId, now: Moment) -> Bool {
  state.grants.row(trip) is some(grant)
    and (identical(reply, http.json_of(200, grant.view(trip, now)))
      or identical(reply, http.json_of(201, grant.view(trip, now))))
}

// The whole reply is made from the trip's id and the time.
spec fn shows_withdrawal(reply: Response, trip: TripId, now: Moment) -> Bool {
  identical(reply, http.json_of(200, View {
    trip,
    status: :closed,
    stand_in: none,
    closes_at: now,
  }))
}

pub type BlockCommand = make(RealNumber, RealNumber) | lift

pub fn carry_out_on_block(
  edit state: State,
  policy: Policy,
  id: BlockId,
  command: BlockCommand,
  now: Moment,
) -> Response {
  claim if succeeds {
    (any exchange.make_block returned made { shows_block(result, state, id, made) })
      or (any exchange.lift_block returned lifted { shows_block(result, state, id, lifted) })
  }

  claim if fails error.Error(failure) { is_fixed_refusal(failure) }

  // The exchange is given the command as it came, and nothing else can refuse it.
  claim match command {
    :make(one, other) => exchange.make_block(_, policy, id, one, other, now) called
    :lift => exchange.lift_block(_, id) called
  }

  claim fails == (exchange.make_block failed or exchange.lift_block failed)

  status: http.Success = if state.blocks.has(id) { 200 } else { 201 }
  block = match command {
    :make(one, other) => exchange.make_block(edit state, policy, id, one, other, now)
    :lift => exchange.lift_block(edit state, id)
  } catch refusal {
    fail refused(refusal)
  }

  http.json_of(status, view_block(state, id, block))
}

pub fn show_block(state: State, id: BlockId) -> Response {
  claim if state.blocks.row(id) is some(found) {
    succeeds and shows_block(result, state, id, found)
  } else {
    fails
  }

  claim if fails error.Error(failure) { is_fixed_refusal(failure) }

  block = state.blocks.get(id) else fail refused(:no_block)
  http.json_of(200, view_block(state, id, block))
}

fn view_block(state: State, id: BlockId, block: Block) -> BlockView {
  BlockView { block: id, trips: state.trips_under_way(block) }
}

// The whole reply is made from the block's id and the ids of its people's trips.
spec fn shows_block(reply: Response, state: State, id: BlockId, block: Block) -> Bool {
  view = BlockView { block: id, trips: state.trips_under_way(block) }
  identical(reply, http.json_of(200, view)) or identical(reply, http.json_of(201, view))
}

// It's one of a few errors that are the same for every request and every state.
spec fn is_fixed_refusal(failure: error.Error) -> Bool {
  any refusal in Refusal.all { identical(failure, refused(refusal)) }
}

fn refused(refusal: Refusal) -> error.Error {
  code: error.Sentence = "{refusal}"
  match refusal {
    :same_person => error.new(422, "The rider and the driver have the same number.", code)
    :party_is_stand_in => error.new(422, "A party's number is one of the stand-ins.", code)
    :no_grant => error.new(404, "This trip has no grant.", code)
    :trip_ended => error.conflict("This trip has ended.", code)
    :trip_not_ended => error.conflict("This trip hasn't ended.", code)
    :no_number_free => error.conflict("No stand-in is free for both parties.", code)
    :grant_exists => error.conflict("This trip already has a grant, for other people.", code)
    :blocked => error.conflict("These two people are blocked.", code)
    :block_exists => error.conflict("This id already has a block, for other people.", code)
    :no_block => error.new(404, "This id has no block.", code)
  }
}
