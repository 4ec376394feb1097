// What riders and drivers can rely on, stated from their side. Nothing here runs. `State.rules`
// shows that every change keeps the state valid and respects cooling, and these say what follows.
import ./exchange { callee }
import ./grant { Grant, TripId }
import ./lease { Lease }
import ./numbers { RealNumber, StandIn }
import ./policy { Period }
import ./state { State, respects_cooling }

pub proof fn calling_back_reaches_the_caller(
  state: State,
  caller: RealNumber,
  stand_in: StandIn,
  now: Moment,
) {
  claim if callee(state, caller, stand_in, now) is some(person) {
    callee(state, person, stand_in, now) == caller
  }
}

pub proof fn an_open_grant_works(state: State, trip: TripId, now: Moment) {
  require state.is_valid(now, 0s)
  claim if state.grants.row(trip) is some(grant) and grant.stand_in is some(stand_in) {
    (grant.ending is some(ending) and ending.closes_at <= now)
      or (callee(state, grant.rider, stand_in, now) == grant.driver
        and callee(state, grant.driver, stand_in, now) == grant.rider)
  }
}

// The next three show together that a number which reaches someone now can't reach anyone else, for
// that caller, until a whole cooling period has passed.
spec fn is_reserved(found: Lease?, person: RealNumber, until: Moment) -> Bool {
  found is some(held)
    and held.callee == person
    and not (held.free_at is some(time) and time < until)
}

pub proof fn a_working_number_is_reserved(
  state: State,
  caller: RealNumber,
  stand_in: StandIn,
  now: Moment,
  cooling: Period,
) {
  require state.is_valid(now, cooling)
  claim if callee(state, caller, stand_in, now) is some(person) {
    is_reserved(state.lease(caller, stand_in), person, now + cooling)
  }
}

pub proof fn no_change_ends_a_reservation(
  before: Lease?,
  after: Lease?,
  person: RealNumber,
  until: Moment,
  now: Moment,
  cooling: Period,
) {
  require respects_cooling(before, after, now, cooling), now < until <= now + cooling
  claim if is_reserved(before, person, until) { is_reserved(after, person, until) }
}

pub proof fn a_reserved_number_reaches_nobody_else(
  state: State,
  caller: RealNumber,
  stand_in: StandIn,
  now: Moment,
) {
  claim if callee(state, caller, stand_in, now) is some(person) {
    state.lease(caller, stand_in)?.callee == person
  }
}

pub proof fn a_view_tells_nothing_of_the_parties(
  one: Grant,
  other: Grant,
  trip: TripId,
  now: Moment,
) {
  require one.stand_in == other.stand_in, one.ending == other.ending
  claim one.view(trip, now) == other.view(trip, now)
}

pub proof fn the_number_shown_is_neither_partys(grant: Grant, trip: TripId, now: Moment) {
  claim if grant.view(trip, now).stand_in is some(shown) {
    RealNumber.parse(shown) != grant.rider and RealNumber.parse(shown) != grant.driver
  }
}
