// A grant lets one trip's rider and driver call each other.
import json { Json }
import ./numbers { RealNumber }

// Dispatch's own name for a trip.
pub type TripId = Text where 1 <= it.size <= 200

pub data Grant { rider: RealNumber, driver: RealNumber }

// All that dispatch is told of a grant, which it may pass on to either party.
pub data View { trip: TripId }
pub View is Json { writes_null = true }
