// The stored data, and how its rows are found. The files in state/ are parts of this module, so
// that the leases, whose keys hold real numbers, can stay private to it.
part state/cleanup, state/known, state/rules, state/terms

import settings
import server/http
import server/jobs
import server/saved_state { Tx }
import server/store
import ./block { Block }
import ./grant { Grant, TripId, hides }
import ./lease { Lease }
import ./numbers { RealNumber, StandIn, is_same_pair }
import ./policy { Period, Policy }

pub type State {
  // By trip. A request reads it with `State.grant`.
  pub grants: store.Table<Text, Grant, store.InMemory, GrantIndexes> = store.Table(),
  // By caller and stand-in, so that those two together never lead to more than one person.
  leases: store.Table<(Text, Text), Lease, store.InMemory, LeaseIndexes> = store.Table(),
  // By dispatch's id for the block.
  pub blocks: store.Table<Text, Block, store.InMemory, BlockIndexes> = store.Table(),
}

pub State is store.Tables

pub const database = saved_state.Database<State>.new()

pub data GrantIndexes { forget_at: store.Due, people: store.Index<(Text, Text)> }

pub GrantIndexes is store.Indexes<Text, Grant> {
  fn add_keys(edit self, _trip: Text, grant: Grant) {
    @forget_at.add(grant.ending?.forget_at)
    @people.add(grant.rider.pair_key(grant.driver))
  }
}

pub data LeaseIndexes { free_at: store.Due }

pub LeaseIndexes is store.Indexes<(Text, Text), Lease> {
  fn add_keys(edit self, _key: (Text, Text), held: Lease) { @free_at.add(held.free_at) }
}

pub data BlockIndexes { people: store.Index<(Text, Text)> }

pub BlockIndexes is store.Indexes<Text, Block> {
  fn add_keys(edit self, _id: Text, block: Block) { @people.add(block.one.pair_key(block.other)) }
}

// A row that's past its retention is only waiting for the cleanup.
pub fn State.grant(self, trip: TripId, now: Moment) -> Grant? {
  found = try @grants.get(trip)
  if found.is_past_retention(now) { none } else { found }
}

// Returns, in byte order, each trip that has a row for these two, whichever of them rides.
pub fn State.trips_between(self, one: RealNumber, other: RealNumber) -> List<Text> {
  claim every trip: Text { result.has(trip) == @is_trip_of(trip, one, other) }

  @grants.all_with_key(it => it.people, one.pair_key(other)).keys()
}

pub fn State.trips_under_way(self, block: Block) -> List<Text> {
  claim every trip: Text {
    result.has(trip)
      == (@is_trip_of(trip, block.one, block.other) and @grants.row(trip)?.ending is none)
  }

  @trips_between(block.one, block.other).filter(trip => @grants.get(trip)?.ending is none)
}

pub fn State.are_blocked(self, one: RealNumber, other: RealNumber) -> Bool {
  claim result == @has_block_between(one, other)

  @blocks.count_by(it => it.people, one.pair_key(other)) > 0
}

pub fn State.lease(self, caller: RealNumber, stand_in: StandIn) -> Lease? {
  @leases.get(caller.key_with(stand_in))
}

pub fn State.put_lease(edit self, caller: RealNumber, stand_in: StandIn, take held: Lease) {
  @leases.put(caller.key_with(stand_in), held)
}
