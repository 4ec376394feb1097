// What riders and drivers can rely on, stated from their side. Nothing here runs. `State.rules`
// proves `may_follow` of every change, and these say what that means for a whole history of them.
import ./exchange { callee }
import ./grant { Grant, TripId }
import ./lease { Lease }
import ./numbers { RealNumber, StandIn }
import ./policy { Period }
import ./state { State, may_follow }

pub proof fn calling_back_reaches_the_caller(
  state: State,
  caller: RealNumber,
  stand_in: StandIn,
  now: Moment,
) {
  claim if callee(state, caller, stand_in, now) is some(person) {
    callee(state, person, stand_in, now) == caller
  }
}

// The state as a change saved it.
pub spec data Saved { state: State, at: Moment }

// All that a server has saved, starting from an empty store. Its clock was never set back, and its
// cooling period was never less than `cooling`.
pub spec fn is_history(history: [Saved], cooling: Period) -> Bool {
  history.size > 0 and history[0].state.is_new() and every i in 1..history.size {
    history[i - 1].at <= history[i].at
      and may_follow(history[i - 1].state, history[i].state, history[i].at, cooling)
  }
}

// `history[index]` was the latest state at that time.
pub spec fn is_current(history: [Saved], index: Int, time: Moment) -> Bool {
  0 <= index < history.size
    and history[index].at <= time
    and (index + 1 == history.size or time <= history[index + 1].at)
}

pub proof fn an_open_grant_works(history: [Saved], index: Int, trip: TripId, now: Moment) {
  require is_history(history, 0s), is_current(history, index, now)

  spec state = history[index].state
  claim if state.grants.row(trip) is some(grant) and grant.stand_in is some(stand_in) {
    (grant.ending is some(ending) and ending.closes_at <= now)
      or (callee(state, grant.rider, stand_in, now) == grant.driver
        and callee(state, grant.driver, stand_in, now) == grant.rider)
  }

  always_valid(history, 0s, index, now)
}

// Someone who dials a stand-in twice within a cooling period never reaches two different people,
// whatever has been saved in between.
pub proof fn calls_within_a_cooling_period_reach_one_person(
  history: [Saved],
  cooling: Period,
  caller: RealNumber,
  stand_in: StandIn,
  first: Int,
  first_at: Moment,
  second: Int,
  second_at: Moment,
) {
  require is_history(history, cooling), first <= second
  require is_current(history, first, first_at), is_current(history, second, second_at)
  require second_at < first_at + cooling
  claim if callee(history[first].state, caller, stand_in, first_at) is some(one)
      and callee(history[second].state, caller, stand_in, second_at) is some(other) {
    one == other
  }

  always_valid(history, cooling, first, first_at)
  if callee(history[first].state, caller, stand_in, first_at) is not none
      and history[first].state.lease(caller, stand_in) is some(held) {
    stays_reserved(history, cooling, caller, stand_in, held, first, first_at, second)
  }
}

// The same from dispatch's side: within a cooling period, two open grants that give someone the
// same stand-in are one conversation, with the same other person and on the same trip.
pub proof fn grants_within_a_cooling_period_are_one_conversation(
  history: [Saved],
  cooling: Period,
  person: RealNumber,
  stand_in: StandIn,
  first: Int,
  first_at: Moment,
  first_trip: TripId,
  second: Int,
  second_at: Moment,
  second_trip: TripId,
) {
  require is_history(history, cooling), first <= second
  require is_current(history, first, first_at), is_current(history, second, second_at)
  require second_at < first_at + cooling or first == second
  claim if partner(history[first].state, first_trip, person, stand_in, first_at) is some(one)
      and partner(history[second].state, second_trip, person, stand_in, second_at) is some(other) {
    one == other and first_trip == second_trip
  }

  always_valid(history, cooling, first, first_at)
  always_valid(history, cooling, second, second_at)
  if first < second
      and partner(history[first].state, first_trip, person, stand_in, first_at) is not none
      and history[first].state.lease(person, stand_in) is some(held) {
    stays_reserved(history, cooling, person, stand_in, held, first, first_at, second)
  }
}

// Who a trip's grant lets this person reach on this stand-in.
spec fn partner(
  state: State,
  trip: TripId,
  person: RealNumber,
  stand_in: StandIn,
  now: Moment,
) -> RealNumber? {
  grant = state.grants.row(trip) else return none
  if grant.stand_in != stand_in { return none }
  if grant.ending is some(ending) and ending.closes_at <= now { return none }
  if person == grant.rider {
    grant.driver
  } else if person == grant.driver {
    grant.rider
  } else {
    none
  }
}

proof fn always_valid(history: [Saved], cooling: Period, index: Int, now: Moment) {
  require is_history(history, cooling), 0 <= index < history.size, history[index].at <= now
  claim history[index].state.is_valid(now, cooling)

  if index > 0 { always_valid(history, cooling, index - 1, history[index].at) }
}

// The lease is still for the conversation that `held` was for, and won't be free before `until`.
spec fn is_reserved(found: Lease?, held: Lease, until: Moment) -> Bool {
  found is some(later)
    and later.trip == held.trip
    and later.callee == held.callee
    and not (later.free_at is some(time) and time < until)
}

proof fn stays_reserved(
  history: [Saved],
  cooling: Period,
  caller: RealNumber,
  stand_in: StandIn,
  held: Lease,
  first: Int,
  first_at: Moment,
  last: Int,
) {
  require is_history(history, cooling), is_current(history, first, first_at)
  require first <= last < history.size, history[last].at < first_at + cooling
  require is_reserved(history[first].state.lease(caller, stand_in), held, first_at + cooling)
  claim is_reserved(history[last].state.lease(caller, stand_in), held, first_at + cooling)
  claim last == first or first_at <= history[last].at

  if last > first {
    stays_reserved(history, cooling, caller, stand_in, held, first, first_at, last - 1)
    always_valid(history, cooling, last - 1, history[last].at)
  }
}

pub proof fn a_view_tells_nothing_of_the_parties(
  one: Grant,
  other: Grant,
  trip: TripId,
  now: Moment,
) {
  require one.stand_in == other.stand_in, one.ending == other.ending
  claim one.view(trip, now) == other.view(trip, now)
}

pub proof fn the_number_shown_is_neither_partys(grant: Grant, trip: TripId, now: Moment) {
  claim if grant.view(trip, now).stand_in is some(shown) {
    RealNumber.parse(shown) != grant.rider and RealNumber.parse(shown) != grant.driver
  }
}

// A party is shown a number just when it connects them with the other party on this trip, so nobody
// is left without one that works, or told to dial one that leads to someone else.
pub proof fn the_number_shown_is_the_one_that_works(
  history: [Saved],
  index: Int,
  trip: TripId,
  stand_in: StandIn,
  now: Moment,
) {
  require is_history(history, 0s), is_current(history, index, now)

  spec state = history[index].state
  claim if state.grants.row(trip) is some(grant) {
    (grant.view(trip, now).stand_in == stand_in)
      == (callee(state, grant.rider, stand_in, now) == grant.driver
        and callee(state, grant.driver, stand_in, now) == grant.rider
        and state.lease(grant.rider, stand_in)?.trip == trip)
  }

  always_valid(history, 0s, index, now)
}
