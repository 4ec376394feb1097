// What the service does to its data. Nothing here uses a port.
import ./grant { Grant, TripId }
import ./numbers { RealNumber }
import ./state { State }

pub type Refusal = same_person | grant_exists

// Asking again for the same people changes nothing, so that dispatch can retry.
pub fn open_grant(edit state: State, trip: TripId, rider: RealNumber, driver: RealNumber) -> Grant {
  if state.grants.get(trip) is some(existing) {
    if existing.rider != rider or existing.driver != driver { fail Refusal.grant_exists }
    return existing
  }

  if rider == driver { fail Refusal.same_person }
  opened = Grant { rider, driver }
  state.grants.insert(trip, opened)
  opened
}
