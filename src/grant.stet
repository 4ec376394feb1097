// A grant lets one trip's rider and driver call each other.
import json { Json }
import ./numbers { RealNumber, StandIn }

// Dispatch's own name for a trip.
pub type TripId = Text where 1 <= it.size <= 200

pub data Grant { rider: RealNumber, driver: RealNumber, stand_in: StandIn? = none }
  where rider != driver
    and (if stand_in is some(number) { hides(number, rider, driver) } else { true })

// Both parties see the stand-in, so it can't be the real number of either.
pub fn hides(stand_in: StandIn, rider: RealNumber, driver: RealNumber) -> Bool {
  not rider.is_same_as(stand_in) and not driver.is_same_as(stand_in)
}

// All that dispatch is told of a grant, which it may pass on to either party.
pub data View { trip: TripId, stand_in: StandIn? }
pub View is Json { writes_null = true }

pub fn Grant.view(self, trip: TripId) -> View { View { trip, stand_in: @stand_in } }
