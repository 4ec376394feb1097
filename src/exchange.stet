// What the service does to its data. Nothing here uses a port.
import ./block { Block, BlockId }
import ./grant { Ending, Grant, TripId, hides }
import ./lease { Lease }
import ./numbers { RealNumber, StandIn, is_same_pair }
import ./policy { Policy }
import ./state { State, is_busy }

pub type Refusal =
  | same_person
  | party_is_stand_in
  | grant_exists
  | no_grant
  | no_number_free
  | trip_ended
  | trip_not_ended
  | blocked
  | block_exists
  | no_block

// Returns who a call leads to.
pub fn callee(state: State, caller: RealNumber, stand_in: StandIn, now: Moment) -> RealNumber? {
  // Only the current rider and driver of an open grant reach each other, and only on its stand-in.
  claim if result is some(person) {
    state.lease(caller, stand_in) is some(own)
      and state.grants.row(own.trip) is some(through)
      and through.stand_in == stand_in
      and not (through.ending is some(ending) and ending.closes_at <= now)
      and ((through.rider == caller and through.driver == person)
        or (through.driver == caller and through.rider == person))
  }

  claim if result is some(person) { not state.has_block_between(caller, person) }

  held = try state.lease(caller, stand_in)
  grant = try state.grants.get(held.trip)
  if not grant.is_open(now) or grant.stand_in != stand_in { return none }
  if grant.other_party(caller) != held.callee { return none }

  // If the clock is set back, a grant can look open after a block has closed it, or after the
  // callee's lease has gone to another.
  if state.are_blocked(caller, held.callee) { return none }
  way_back = try state.lease(held.callee, stand_in)
  if way_back.is_for(held.trip, caller) { held.callee } else { none }
}

// Asking again for the same people changes nothing, so that dispatch can retry.
pub fn open_grant(
  edit state: State,
  policy: Policy,
  trip: TripId,
  rider: RealNumber,
  driver: RealNumber,
  now: Moment,
) -> Grant {
  claim changes_only(old state, state, trip)
  claim if succeeds { state.grants.row(trip) == result } else { identical(state, old state) }

  // A valid request is only refused if the two are blocked, or the pool has run out.
  claim if (old state).kept_grant(trip, now) is some(was) {
    if was.rider == rider and was.driver == driver {
      succeeds and identical(state, old state)
    } else {
      fails :grant_exists
    }
  } else if rider == driver {
    fails :same_person
  } else if is_in_pool(rider, policy.pool) or is_in_pool(driver, policy.pool) {
    fails :party_is_stand_in
  } else if (old state).has_block_between(rider, driver) {
    fails :blocked
  } else if succeeds {
    result.rider == rider
      and result.driver == driver
      and result.ending is none
      and result.stand_in is some(number)
      and policy.pool.has(number)
  } else {
    (fails :no_number_free) and has_run_out(old state, policy.pool, trip, rider, driver, now)
  }

  if state.grant(trip, now) is some(existing) {
    if existing.rider != rider or existing.driver != driver { fail Refusal.grant_exists }
    return existing
  }

  var grant = grant_between(rider, driver)
  if policy.lends(rider) or policy.lends(driver) { fail Refusal.party_is_stand_in }
  if state.are_blocked(rider, driver) { fail Refusal.blocked }
  stand_in = pick(state, policy.pool, trip, grant, now) else fail Refusal.no_number_free
  grant.give(stand_in)
  put_with_leases(edit state, policy, trip, grant)
  grant
}

// The old stand-in stops working and starts to cool, and the rider and the new driver get another.
// If none is free the change is still made, since the old driver has to be cut off, and asking
// again for the same driver looks for one again.
pub fn change_driver(
  edit state: State,
  policy: Policy,
  trip: TripId,
  driver: RealNumber,
  now: Moment,
) -> Grant {
  claim changes_only(old state, state, trip)
  claim if succeeds { state.grants.row(trip) == result } else { identical(state, old state) }

  // A valid request is only refused if the rider and that driver are blocked.
  claim if (old state).kept_grant(trip, now) is some(was) {
    if was.ending is not none {
      fails :trip_ended
    } else if driver == was.rider {
      fails :same_person
    } else if driver != was.driver and is_in_pool(driver, policy.pool) {
      fails :party_is_stand_in
    } else if (old state).has_block_between(was.rider, driver) {
      fails :blocked
    } else if driver == was.driver and was.stand_in is not none {
      succeeds and identical(state, old state)
    } else {
      succeeds
        and result.rider == was.rider
        and result.driver == driver
        and result.ending is none
        and (if result.stand_in is some(number) {
          policy.pool.has(number)
        } else {
          has_run_out(old state, policy.pool, trip, was.rider, driver, now)
        })
    }
  } else {
    fails :no_grant
  }

  // The replaced driver and the rider can't reach each other through this trip's old number.
  claim if succeeds
      and (old state).grants.row(trip) is some(was)
      and was.driver != driver
      and was.stand_in is some(number) {
    every time: Moment {
      callee(state, was.driver, number, time) is none
        and callee(state, was.rider, number, time) != was.driver
    }
  }

  // The new driver isn't handed that number, even if there's no cooling period.
  claim if succeeds
      and (old state).is_valid(now, 0s)
      and (old state).grants.row(trip) is some(was)
      and was.driver != driver
      and was.stand_in is some(number) {
    result.stand_in != number
  }

  current = state.grant(trip, now) else fail Refusal.no_grant
  if current.ending is not none { fail Refusal.trip_ended }

  // Only a newcomer is checked, since the server doesn't start with the others in its pool.
  var grant = grant_between(current.rider, driver)
  if driver != current.driver and policy.lends(driver) { fail Refusal.party_is_stand_in }
  if state.are_blocked(current.rider, driver) { fail Refusal.blocked }
  if current.driver == driver {
    if current.stand_in is not none { return current }
    grant = current
  }

  // Pick before the old leases end, since with no cooling period their number is then free at once.
  if pick(state, policy.pool, trip, grant, now) is some(stand_in) { grant.give(stand_in) }

  // A trip that's under way never loses its leases, so `end_leases` would do the same here. But
  // overwriting them is what proves that the old driver is cut off whatever was stored before.
  overwrite_leases(edit state, trip, current, free_at: now + policy.cooling)
  put_with_leases(edit state, policy, trip, grant)
  grant
}

// Ending a trip again changes nothing, so a late retry can't prolong or shorten its grant.
pub fn end_trip(edit state: State, policy: Policy, trip: TripId, now: Moment) -> Grant {
  claim changes_only(old state, state, trip)
  claim if succeeds { state.grants.row(trip) == result } else { identical(state, old state) }
  claim if (old state).kept_grant(trip, now) is some(was) {
    if was.ending is not none {
      succeeds and identical(state, old state)
    } else {
      succeeds
        and result.rider == was.rider
        and result.driver == was.driver
        and result.stand_in == was.stand_in
        and result.ending is some(ending)
        and ending.closes_at == now + policy.linger
        and ending.forget_at == ending.closes_at + policy.retention
        and not ending.is_reopened
    }
  } else {
    fails :no_grant
  }

  var grant = state.grant(trip, now) else fail Refusal.no_grant
  if grant.ending is not none { return grant }

  grant.ending = ending_at(policy, now + policy.linger, is_reopened: false)
  put_with_leases(edit state, policy, trip, grant)
  grant
}

// Opens an ended trip's grant for lost property, between the rider and the trip's last driver.
pub fn reopen(edit state: State, policy: Policy, trip: TripId, now: Moment) -> Grant {
  claim changes_only(old state, state, trip)
  claim if succeeds { state.grants.row(trip) == result } else { identical(state, old state) }

  // A valid request is only refused if the two are blocked, or the pool has run out.
  claim if (old state).kept_grant(trip, now) is some(was) {
    if was.ending is some(ended) {
      if (old state).has_block_between(was.rider, was.driver) {
        fails :blocked
      } else if succeeds {
        result.rider == was.rider
          and result.driver == was.driver
          and result.stand_in is some(number)
          and policy.pool.has(number)
          and result.ending is some(again)
          and again.closes_at == max(ended.closes_at, now + policy.reopen_for)
          and again.forget_at == again.closes_at + policy.retention
          and again.is_reopened
      } else {
        (fails :no_number_free)
          and has_run_out(old state, policy.pool, trip, was.rider, was.driver, now)
      }
    } else {
      fails :trip_not_ended
    }
  } else {
    fails :no_grant
  }

  var grant = state.grant(trip, now) else fail Refusal.no_grant
  ending = grant.ending else fail Refusal.trip_not_ended
  if state.are_blocked(grant.rider, grant.driver) { fail Refusal.blocked }
  stand_in = pick(state, policy.pool, trip, grant, now) else fail Refusal.no_number_free

  // A closed grant's number has been cooling since it closed.
  if grant.is_open(now) and grant.stand_in != stand_in {
    end_leases(edit state, trip, grant, free_at: now + policy.cooling)
  }

  grant.give(stand_in)
  closes_at = max(ending.closes_at, now + policy.reopen_for)
  grant.ending = ending_at(policy, closes_at, is_reopened: true)
  put_with_leases(edit state, policy, trip, grant)
  grant
}

// Removes the grant of a trip that hasn't ended. Its two people may have used its stand-in, so for
// them that cools as it would after any other grant.
pub fn withdraw(edit state: State, policy: Policy, trip: TripId, now: Moment) {
  claim changes_only(old state, state, trip)
  claim if succeeds { state.grants.row(trip) is none } else { identical(state, old state) }
  claim if (old state).kept_grant(trip, now) is some(was) {
    if was.ending is none { succeeds } else { fails :trip_ended }
  } else {
    fails :no_grant
  }

  // Its rider and its driver reach nobody on its number, even if the clock is then set back.
  claim if succeeds
      and (old state).is_valid(now, 0s)
      and (old state).grants.row(trip) is some(was)
      and was.stand_in is some(number) {
    every time: Moment {
      callee(state, was.rider, number, time) is none
        and callee(state, was.driver, number, time) is none
    }
  }

  // No call goes through this trip, and every other call leads where it did.
  claim every caller: RealNumber, stand_in: StandIn, time: Moment {
    if succeeds and (old state).lease(caller, stand_in)?.trip == trip {
      callee(state, caller, stand_in, time) is none
    } else {
      callee(state, caller, stand_in, time) == callee(old state, caller, stand_in, time)
    }
  }

  grant = state.grant(trip, now) else fail Refusal.no_grant
  if grant.ending is not none { fail Refusal.trip_ended }

  end_leases(edit state, trip, grant, free_at: now + policy.cooling)
  state.grants.remove(trip)
}

// Cuts off every open grant between the two. Asking again for the same two changes nothing, so that
// dispatch can retry.
pub fn make_block(
  edit state: State,
  policy: Policy,
  id: BlockId,
  one: RealNumber,
  other: RealNumber,
  now: Moment,
) -> Block {
  claim if (old state).blocks.row(id) is some(was) {
    identical(state, old state)
      and (if is_same_pair(was.one, was.other, one, other) {
        succeeds and result == was
      } else {
        fails :block_exists
      })
  } else if one == other {
    (fails :same_person) and identical(state, old state)
  } else if is_in_pool(one, policy.pool) or is_in_pool(other, policy.pool) {
    (fails :party_is_stand_in) and identical(state, old state)
  } else {
    succeeds
      and result.one == one
      and result.other == other
      and state.blocks.row(id) == result
      and state.blocks.differs_only_at(old state.blocks, id)
      and every trip: Text {
        if (old state).is_trip_of(trip, one, other) {
          is_cut_off((old state).grants.row(trip), state.grants.row(trip), policy, now)
        } else {
          state.grants.row(trip) == (old state).grants.row(trip)
        }
      }
  }

  // Any other two people reach each other just as they did.
  claim every caller: RealNumber, person: RealNumber, stand_in: StandIn, time: Moment {
    is_same_pair(caller, person, one, other)
      or (callee(state, caller, stand_in, time) == person)
        == (callee(old state, caller, stand_in, time) == person)
  }

  if state.blocks.get(id) is some(existing) {
    if not existing.is_between(one, other) { fail Refusal.block_exists }
    return existing
  }

  if one == other { fail Refusal.same_person }
  if policy.lends(one) or policy.lends(other) { fail Refusal.party_is_stand_in }
  block = Block { one, other }
  trips = state.trips_between(one, other)
  cut_off_all(edit state, policy, trips, now)
  state.blocks.insert(id, block)
  block
}

fn cut_off_all(edit state: State, policy: Policy, trips: [Text], now: Moment) {
  claim cuts_off_just(old state, state, trips, policy, now)
  claim identical(state.blocks, old state.blocks)

  for done, trip in trips {
    invariant cuts_off_just(old state, state, trips[..done], policy, now)

    cut_off(edit state, policy, trip, now)
  }
}

// An ended trip's grant closes, and one that's under way stays open without a number. Either
// remembers its number, for `pick` to prefer.
fn cut_off(edit state: State, policy: Policy, trip: TripId, now: Moment) {
  var grant = state.grants.get(trip) else panic("a trip in the index has a row")
  if not grant.is_open(now) or (grant.ending is none and grant.stand_in is none) { return }

  end_leases(edit state, trip, grant, free_at: now + policy.cooling)
  if grant.ending is some(ending) {
    grant.ending = ending_at(policy, now, ending.is_reopened)
  } else {
    grant.lose_number_to_block()
  }

  state.grants.put(trip, grant)
}

// Returns the block that was lifted.
pub fn lift_block(edit state: State, id: BlockId) -> Block {
  claim if (old state).blocks.row(id) is some(was) {
    succeeds
      and result == was
      and state.blocks.row(id) is none
      and state.blocks.differs_only_at(old state.blocks, id)
      and identical(state.grants, old state.grants)
  } else {
    (fails :no_block) and identical(state, old state)
  }

  // Any other two people reach each other just as they did.
  claim every caller: RealNumber, person: RealNumber, stand_in: StandIn, time: Moment {
    ((old state).blocks.row(id) is some(was) and is_same_pair(caller, person, was.one, was.other))
      or (callee(state, caller, stand_in, time) == person)
        == (callee(old state, caller, stand_in, time) == person)
  }

  // Nor does it connect the two, unless the clock is set back.
  claim every caller: RealNumber, stand_in: StandIn, time: Moment {
    if (old state).is_valid(time, 0s) {
      callee(state, caller, stand_in, time) == callee(old state, caller, stand_in, time)
    }
  }

  block = state.blocks.get(id) else fail Refusal.no_block
  state.blocks.remove(id)
  block
}

fn ending_at(policy: Policy, closes_at: Moment, is_reopened: Bool) -> Ending {
  Ending { closes_at, forget_at: closes_at + policy.retention, is_reopened }
}

// Returns a grant that has no stand-in yet.
fn grant_between(rider: RealNumber, driver: RealNumber) -> Grant {
  if rider == driver { fail Refusal.same_person }
  Grant { rider, driver }
}

// Prefers the number that the grant last had, since that's in both parties' call histories.
fn pick(state: State, pool: [StandIn], trip: TripId, grant: Grant, now: Moment) -> StandIn? {
  if grant.last_stand_in() is some(last)
      and pool.has(last)
      and suits(state, trip, grant, last, now) {
    return last
  }

  pool.first_where(stand_in => suits(state, trip, grant, stand_in, now))
}

fn suits(state: State, trip: TripId, grant: Grant, stand_in: StandIn, now: Moment) -> Bool {
  hides(stand_in, grant.rider, grant.driver)
    and may_take(state.lease(grant.rider, stand_in), trip, grant.driver, now)
    and may_take(state.lease(grant.driver, stand_in), trip, grant.rider, now)
}

fn may_take(current: Lease?, trip: TripId, other: RealNumber, now: Moment) -> Bool {
  held = current else return true
  held.has_cooled(now) or held.is_for(trip, other)
}

// Stores a grant along with each party's lease on its stand-in.
fn put_with_leases(edit state: State, policy: Policy, trip: TripId, grant: Grant) {
  state.grants.put(trip, grant)
  free_at = grant.ending.map(ending => ending.closes_at + policy.cooling)
  overwrite_leases(edit state, trip, grant, free_at)
}

// Gives each party a lease on the grant's stand-in, in place of any that they had on it.
fn overwrite_leases(edit state: State, trip: TripId, grant: Grant, free_at: Moment?) {
  stand_in = grant.stand_in else return
  state.put_lease(grant.rider, stand_in, Lease { trip, callee: grant.driver, free_at })
  state.put_lease(grant.driver, stand_in, Lease { trip, callee: grant.rider, free_at })
}

// Ends the grant's own leases, and never another conversation's. If the clock is set back, an ended
// trip's grant can look open after a party's lease has gone to another.
fn end_leases(edit state: State, trip: TripId, grant: Grant, free_at: Moment) {
  stand_in = grant.stand_in else return
  end_lease(edit state, grant.rider, stand_in, Lease { trip, callee: grant.driver, free_at })
  end_lease(edit state, grant.driver, stand_in, Lease { trip, callee: grant.rider, free_at })
}

fn end_lease(edit state: State, caller: RealNumber, stand_in: StandIn, take ended: Lease) {
  if state.lease(caller, stand_in) is some(held) and held.is_for(ended.trip, ended.callee) {
    state.put_lease(caller, stand_in, ended)
  }
}

// No other trip's grant has changed, and no block.
spec fn changes_only(before: State, after: State, trip: TripId) -> Bool {
  identical(after.blocks, before.blocks) and every other: Text {
    other == trip or after.grants.row(other) == before.grants.row(other)
  }
}

// What a new block does to a grant between its two people.
spec fn is_cut_off(before: Grant?, after: Grant?, policy: Policy, now: Moment) -> Bool {
  was = before else return after is none
  grant = after else return false
  if grant.rider != was.rider or grant.driver != was.driver { return false }
  if grant.last_stand_in() != was.last_stand_in() { return false }
  ended = was.ending else return grant.ending is none and grant.stand_in is none
  if ended.closes_at <= now { return grant == was }
  grant.stand_in == was.stand_in
    and grant.ending is some(ending)
    and ending.closes_at == now
    and ending.forget_at == now + policy.retention
}

// These trips' grants have been cut off, and the leases that they were using cool from now. No
// other grant or lease has changed.
spec fn cuts_off_just(
  before: State,
  after: State,
  trips: [Text],
  policy: Policy,
  now: Moment,
) -> Bool {
  (every trip: Text {
    if trips.has(trip) {
      is_cut_off(before.grants.row(trip), after.grants.row(trip), policy, now)
    } else {
      after.grants.row(trip) == before.grants.row(trip)
    }
  })
    and every caller: RealNumber, stand_in: StandIn {
      if before.lease(caller, stand_in) is some(held)
          and trips.has(held.trip)
          and before.grant_using(caller, stand_in, held) is some(grant)
          and grant.is_open(now) {
        after.lease(caller, stand_in) is some(ended)
          and ended.is_for(held.trip, held.callee)
          and ended.free_at == now + policy.cooling
      } else {
        after.lease(caller, stand_in) == before.lease(caller, stand_in)
      }
    }
}

spec fn is_in_pool(number: RealNumber, pool: [StandIn]) -> Bool {
  any stand_in in pool { RealNumber.parse(stand_in) == number }
}

// Each number in the pool is in use or cooling for another conversation of one of the parties, or
// is one's own number.
spec fn has_run_out(
  state: State,
  pool: [StandIn],
  trip: TripId,
  rider: RealNumber,
  driver: RealNumber,
  now: Moment,
) -> Bool {
  every stand_in in pool {
    is_busy(state.lease(rider, stand_in), trip, driver, now)
      or is_busy(state.lease(driver, stand_in), trip, rider, now)
      or not hides(stand_in, rider, driver)
  }
}
