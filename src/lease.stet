// A lease reserves a stand-in, for one caller, to one conversation: one other person on one trip.
// Other callers may have leases on the same stand-in.
import ./grant { TripId }
import ./numbers { RealNumber }

pub data Lease { trip: TripId, callee: RealNumber }

pub fn Lease.is_for(self, trip: TripId, callee: RealNumber) -> Bool {
  @trip == trip and @callee == callee
}
