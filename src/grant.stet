// A grant lets one trip's rider and driver call each other.
import json { Json }
import ./numbers { RealNumber, StandIn }

// Dispatch's own name for a trip.
pub type TripId = Text where 1 <= it.size <= 200

pub data Ending { closes_at: Moment, forget_at: Moment, is_reopened: Bool }
  where closes_at <= forget_at

// `stand_in` is none if the pool had run out when the driver changed, or if a block has taken it.
// `taken_by_block` has that number until the grant gets one again, or another driver. `ending` is
// none until the trip ends.
pub data Grant {
  rider: RealNumber,
  driver: RealNumber,
  stand_in: StandIn? = none,
  ending: Ending? = none,
  taken_by_block: StandIn? = none,
}
  where rider != driver
    and (if stand_in is some(number) { hides(number, rider, driver) } else { true })

// Both parties see the stand-in, so it can't be the real number of either.
pub fn hides(stand_in: StandIn, rider: RealNumber, driver: RealNumber) -> Bool {
  claim result == (RealNumber.parse(stand_in) != rider and RealNumber.parse(stand_in) != driver)

  not rider.is_same_as(stand_in) and not driver.is_same_as(stand_in)
}

// The number that this rider and this driver last had on the trip, which is in their call
// histories.
pub fn Grant.last_stand_in(self) -> StandIn? {
  claim @stand_in is none or result == @stand_in

  @stand_in else @taken_by_block
}

// Only this and `lose_number_to_block` change a grant's two number fields, so they stay in step.
pub fn Grant.give(edit self, stand_in: StandIn) {
  require hides(stand_in, @rider, @driver)

  @stand_in = stand_in
  @taken_by_block = none
}

pub fn Grant.lose_number_to_block(edit self) {
  require @stand_in is not none

  @taken_by_block = @stand_in.take()
}

pub fn Grant.is_open(self, now: Moment) -> Bool {
  ending = @ending else return true
  now < ending.closes_at
}

pub fn Grant.is_past_retention(self, now: Moment) -> Bool {
  @ending is some(ending) and ending.forget_at <= now
}

pub fn Grant.other_party(self, caller: RealNumber) -> RealNumber? {
  if caller == @rider { @driver } else if caller == @driver { @rider } else { none }
}

pub type Status = active | needs_number | lingering | reopened | closed

fn Grant.status(self, now: Moment) -> Status {
  if not @is_open(now) { return :closed }
  if @stand_in is none { return :needs_number }
  ending = @ending else return :active
  if ending.is_reopened { :reopened } else { :lingering }
}

// All that dispatch is told of a grant, which it may pass on to either party.
pub data View { trip: TripId, status: Status, stand_in: StandIn?, closes_at: Moment? }
pub View is Json { writes_null = true }

// A closed grant doesn't show its stand-in, which may by now lead to someone else.
pub fn Grant.view(self, trip: TripId, now: Moment) -> View {
  stand_in = if @is_open(now) { @stand_in } else { none }
  View { trip, status: @status(now), stand_in, closes_at: @ending?.closes_at }
}

pub fn View.of_withdrawal(trip: TripId, now: Moment) -> View {
  View { trip, status: :closed, stand_in: none, closes_at: now }
}
