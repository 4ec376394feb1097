// A lease reserves a stand-in, for one caller, to one conversation: one other person on one trip.
// Other callers may have leases on the same stand-in.
import ./grant { TripId }
import ./numbers { RealNumber }

// `free_at` is when the cooling period ends, and is none until the conversation's end is known.
pub data Lease { trip: TripId, callee: RealNumber, free_at: Moment? }

pub fn Lease.has_cooled(self, now: Moment) -> Bool { @free_at is some(time) and time <= now }

pub fn Lease.is_for(self, trip: TripId, callee: RealNumber) -> Bool {
  @trip == trip and @callee == callee
}
