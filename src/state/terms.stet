// The words that claims use about the stored data. Nothing here runs.
part of state

pub spec fn State.is_trip_of(self, trip: Text, one: RealNumber, other: RealNumber) -> Bool {
  @grants.row(trip) is some(grant) and is_same_pair(grant.rider, grant.driver, one, other)
}

pub spec fn State.has_block_between(self, one: RealNumber, other: RealNumber) -> Bool {
  any id: Text {
    @blocks.row(id) is some(block) and is_same_pair(block.one, block.other, one, other)
  }
}

// A grant is kept until its retention ends, whether or not its row has been removed by then.
pub spec fn State.kept_grant(self, trip: Text, now: Moment) -> Grant? {
  grant = @grants.row(trip) else return none
  if grant.ending is some(ending) and ending.forget_at <= now { none } else { grant }
}

// No grant has been removed before its retention ends. `State.rules` can't tell a withdrawal from
// another change, so each of the others has to claim this.
pub spec fn keeps_grants(before: State, after: State, now: Moment) -> Bool {
  every trip: Text {
    if before.kept_grant(trip, now) is not none { after.grants.row(trip) is not none }
  }
}

// Both parties of each open grant hold its stand-in, until `cooling` after it closes. If they're
// blocked, it has none.
pub spec fn State.is_valid(self, now: Moment, cooling: Period) -> Bool {
  every trip: Text {
    if @grants.row(trip) is some(grant)
        and grant.is_open(now)
        and grant.stand_in is some(stand_in) {
      backs(@lease(grant.rider, stand_in), trip, grant, grant.driver, cooling)
        and backs(@lease(grant.driver, stand_in), trip, grant, grant.rider, cooling)
        and not @has_block_between(grant.rider, grant.driver)
    }
  }
}

spec fn backs(
  found: Lease?,
  trip: Text,
  grant: Grant,
  callee: RealNumber,
  cooling: Period,
) -> Bool {
  held = found else return false
  if held.trip != trip or held.callee != callee { return false }
  free_at = held.free_at else return true
  grant.ending is some(ending) and ending.closes_at + cooling <= free_at
}

pub spec fn State.is_new(self) -> Bool { identical(self, State {}) }

// The lease is in use or cooling for some other conversation than the one with `other` on this
// trip.
pub spec fn is_busy(found: Lease?, trip: Text, other: RealNumber, now: Moment) -> Bool {
  found is some(held)
    and (held.trip != trip or held.callee != other)
    and not (held.free_at is some(time) and time <= now)
}

// The grant that this lease was made for, if it still has the same two people and the same number.
pub spec fn State.grant_using(self, caller: RealNumber, stand_in: StandIn, held: Lease) -> Grant? {
  grant = @grants.row(held.trip) else return none
  is_between = (grant.rider == caller and grant.driver == held.callee)
    or (grant.driver == caller and grant.rider == held.callee)
  if is_between and grant.stand_in == stand_in { grant } else { none }
}
