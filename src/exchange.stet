// What the service does to its data. Nothing here uses a port.
import ./grant { Grant, TripId, hides }
import ./lease { Lease }
import ./numbers { RealNumber, StandIn }
import ./policy { Policy }
import ./state { State }

pub type Refusal = same_person | party_is_stand_in | grant_exists | no_number_free

// Returns who a call leads to.
pub fn callee(state: State, caller: RealNumber, stand_in: StandIn) -> RealNumber? {
  state.lease(caller, stand_in)?.callee
}

// Asking again for the same people changes nothing, so that dispatch can retry.
pub fn open_grant(
  edit state: State,
  policy: Policy,
  trip: TripId,
  rider: RealNumber,
  driver: RealNumber,
) -> Grant {
  if state.grants.get(trip) is some(existing) {
    if existing.rider != rider or existing.driver != driver { fail Refusal.grant_exists }
    return existing
  }

  var grant = grant_between(policy, rider, driver)
  grant.stand_in = pick(state, policy.pool, trip, grant) else fail Refusal.no_number_free
  save(edit state, trip, grant)
  grant
}

// Returns a grant that has no stand-in yet.
fn grant_between(policy: Policy, rider: RealNumber, driver: RealNumber) -> Grant {
  if rider == driver { fail Refusal.same_person }

  // A call that's passed on to a stand-in would come straight back to the phone system.
  if not policy.pool.all(stand_in => hides(stand_in, rider, driver)) {
    fail Refusal.party_is_stand_in
  }

  Grant { rider, driver }
}

fn pick(state: State, pool: [StandIn], trip: TripId, grant: Grant) -> StandIn? {
  pool.first_where(stand_in => suits(state, trip, grant, stand_in))
}

fn suits(state: State, trip: TripId, grant: Grant, stand_in: StandIn) -> Bool {
  may_take(state.lease(grant.rider, stand_in), trip, grant.driver)
    and may_take(state.lease(grant.driver, stand_in), trip, grant.rider)
}

fn may_take(current: Lease?, trip: TripId, callee: RealNumber) -> Bool {
  held = current else return true
  held.is_for(trip, callee)
}

// Saves a grant along with each party's lease on its stand-in.
fn save(edit state: State, trip: TripId, grant: Grant) {
  state.grants.put(trip, grant)
  stand_in = grant.stand_in else return
  state.put_lease(grant.rider, stand_in, Lease { trip, callee: grant.driver })
  state.put_lease(grant.driver, stand_in, Lease { trip, callee: grant.rider })
}
