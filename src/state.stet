// The stored data, and the rules that every change to it has to pass.
import settings
import server/http
import server/jobs
import server/saved_state { Tx }
import server/store
import ./block { Block }
import ./grant { Grant, TripId, hides }
import ./lease { Lease }
import ./numbers { RealNumber, StandIn, is_same_pair }
import ./policy { Period, Policy }

pub type State {
  // By trip. A request reads it with `State.grant`.
  pub grants: store.Table<Text, Grant, store.InMemory, GrantIndexes> = store.Table(),
  // By caller and stand-in, so that those two together never lead to more than one person.
  leases: store.Table<(Text, Text), Lease, store.InMemory, LeaseIndexes> = store.Table(),
  // By dispatch's id for the block.
  pub blocks: store.Table<Text, Block, store.InMemory, BlockIndexes> = store.Table(),
}

pub State is store.Tables

pub const database = saved_state.Database<State>.new()

pub data GrantIndexes { forget_at: store.Due, people: store.Index<(Text, Text)> }

pub GrantIndexes is store.Indexes<Text, Grant> {
  fn add_keys(edit self, _trip: Text, grant: Grant) {
    @forget_at.add(grant.ending?.forget_at)
    @people.add(grant.rider.pair_key(grant.driver))
  }
}

pub data LeaseIndexes { free_at: store.Due }

pub LeaseIndexes is store.Indexes<(Text, Text), Lease> {
  fn add_keys(edit self, _key: (Text, Text), held: Lease) { @free_at.add(held.free_at) }
}

pub data BlockIndexes { people: store.Index<(Text, Text)> }

pub BlockIndexes is store.Indexes<Text, Block> {
  fn add_keys(edit self, _id: Text, block: Block) { @people.add(block.one.pair_key(block.other)) }
}

// Removes the rows that are no longer needed, since they hold real numbers. Calls, cooling and
// retention go by the times in the rows, so they don't depend on when this runs.
pub fn add_cleanup(edit router: http.Router<Text>) {
  router.background(
    () => jobs.when_due(database, state => state.grants.times(it => it.forget_at), forget_grant)
  )
  router.background(
    () => jobs.when_due(database, state => state.leases.times(it => it.free_at), forget_lease)
  )
}

fn forget_grant(edit state: State, edit tx: Tx, trip: Text) {
  claim keeps_grants(old state, state, tx.now)

  if state.grants.get(trip) is some(grant) and grant.is_past_retention(tx.now) {
    state.grants.remove(trip)
  }
}

fn forget_lease(edit state: State, edit tx: Tx, key: (Text, Text)) {
  claim keeps_grants(old state, state, tx.now)

  if state.leases.get(key) is some(held) and held.has_cooled(tx.now) { state.leases.remove(key) }
}

// A row that's past its retention is only waiting for the cleanup.
pub fn State.grant(self, trip: TripId, now: Moment) -> Grant? {
  found = try @grants.get(trip)
  if found.is_past_retention(now) { none } else { found }
}

// Returns, in byte order, each trip that has a row for these two, whichever of them rides.
pub fn State.trips_between(self, one: RealNumber, other: RealNumber) -> List<Text> {
  claim every trip: Text { result.has(trip) == @is_trip_of(trip, one, other) }

  @grants.all_with_key(it => it.people, one.pair_key(other)).keys()
}

pub fn State.trips_under_way(self, block: Block) -> List<Text> {
  claim every trip: Text {
    result.has(trip)
      == (@is_trip_of(trip, block.one, block.other) and @grants.row(trip)?.ending is none)
  }

  @trips_between(block.one, block.other).filter(trip => @grants.get(trip)?.ending is none)
}

pub fn State.are_blocked(self, one: RealNumber, other: RealNumber) -> Bool {
  claim result == @has_block(one, other)

  @blocks.count_by(it => it.people, one.pair_key(other)) > 0
}

pub fn State.lease(self, caller: RealNumber, stand_in: StandIn) -> Lease? {
  @leases.get(caller.key_with(stand_in))
}

pub fn State.put_lease(edit self, caller: RealNumber, stand_in: StandIn, take held: Lease) {
  @leases.put(caller.key_with(stand_in), held)
}

// Returns the position in the pool of the first number that belongs to someone who's still known.
pub fn State.find_known(self, pool: [StandIn], now: Moment) -> Int? {
  claim if result is some(first) {
    0 <= first < pool.size and @knows(pool[first], now) and @knows_none_of(pool[..first], now)
  } else {
    @knows_none_of(pool, now)
  }

  // Only the pool's numbers are gathered, since the grants may already fill the memory.
  people = Set.of(pool.map(number => RealNumber.of_stand_in(number)))
  parties = @parties_among(people, now)
  blocked = @blocked_among(people)
  pool.find_where(number => {
    person = RealNumber.of_stand_in(number)
    parties.has(person) or blocked.has(person) or @has_lease(number, now)
  })
}

fn State.parties_among(self, people: Set<RealNumber>, now: Moment) -> Set<RealNumber> {
  claim every person: RealNumber {
    result.has(person) == (people.has(person) and @is_party(person, now))
  }

  var parties = Set<RealNumber>()
  for row in @grants.all() {
    invariant every person in parties { people.has(person) and @is_party(person, now) }
    invariant every trip: Text, person: RealNumber {
      if people.has(person) and @has_party(trip, person, now) {
        parties.has(person) or _rest.rows_left().has(trip)
      }
    }

    grant = row.value()
    if grant.is_past_retention(now) { continue }
    if people.has(grant.rider) { parties.add(grant.rider) }
    if people.has(grant.driver) { parties.add(grant.driver) }
  }

  parties
}

fn State.blocked_among(self, people: Set<RealNumber>) -> Set<RealNumber> {
  claim every person: RealNumber {
    result.has(person) == (people.has(person) and @is_in_a_block(person))
  }

  var blocked = Set<RealNumber>()
  for row in @blocks.all() {
    invariant every person in blocked { people.has(person) and @is_in_a_block(person) }
    invariant every id: Text, person: RealNumber {
      if people.has(person) and @block_has(id, person) {
        blocked.has(person) or _rest.rows_left().has(id)
      }
    }

    block = row.value()
    if people.has(block.one) { blocked.add(block.one) }
    if people.has(block.other) { blocked.add(block.other) }
  }

  blocked
}

fn State.has_lease(self, caller: StandIn, now: Moment) -> Bool {
  claim result == @holds_a_number(caller, now)

  for row in @leases.all().under(caller) {
    invariant every stand_in: Text {
      if @holds(caller, stand_in, now) { _rest.rows_left().has((caller, stand_in)) }
    }

    prove @holds(caller, row.key().1, now) == not row.value().has_cooled(now)
    if not row.value().has_cooled(now) { return true }
  }

  false
}

pub spec fn State.is_trip_of(self, trip: Text, one: RealNumber, other: RealNumber) -> Bool {
  @grants.row(trip) is some(grant) and is_same_pair(grant.rider, grant.driver, one, other)
}

pub spec fn State.has_block(self, one: RealNumber, other: RealNumber) -> Bool {
  any id: Text {
    @blocks.row(id) is some(block) and is_same_pair(block.one, block.other, one, other)
  }
}

// A grant is kept until its retention ends, whether or not its row has been removed by then.
pub spec fn State.kept_grant(self, trip: Text, now: Moment) -> Grant? {
  grant = @grants.row(trip) else return none
  if grant.ending is some(ending) and ending.forget_at <= now { none } else { grant }
}

// No grant has been removed before its retention ends. `State.rules` can't tell a withdrawal from
// another change, so each of the others has to claim this.
pub spec fn keeps_grants(before: State, after: State, now: Moment) -> Bool {
  every trip: Text {
    if before.kept_grant(trip, now) is not none { after.grants.row(trip) is not none }
  }
}

spec fn State.has_party(self, trip: Text, person: RealNumber, now: Moment) -> Bool {
  @kept_grant(trip, now) is some(grant) and (grant.rider == person or grant.driver == person)
}

spec fn State.is_party(self, person: RealNumber, now: Moment) -> Bool {
  any trip: Text { @has_party(trip, person, now) }
}

spec fn State.block_has(self, id: Text, person: RealNumber) -> Bool {
  @blocks.row(id) is some(block) and (block.one == person or block.other == person)
}

spec fn State.is_in_a_block(self, person: RealNumber) -> Bool {
  any id: Text { @block_has(id, person) }
}

// The stand-in is in use or cooling for this caller.
spec fn State.holds(self, caller: Text, stand_in: Text, now: Moment) -> Bool {
  @leases.row((caller, stand_in)) is some(held) and not (held.free_at is some(time) and time <= now)
}

spec fn State.holds_a_number(self, caller: Text, now: Moment) -> Bool {
  any stand_in: Text { @holds(caller, stand_in, now) }
}

spec fn State.knows(self, number: StandIn, now: Moment) -> Bool {
  person = RealNumber.of_stand_in(number)
  @is_party(person, now) or @is_in_a_block(person) or @holds_a_number(number, now)
}

pub spec fn State.knows_none_of(self, pool: [StandIn], now: Moment) -> Bool {
  every number in pool { not @knows(number, now) }
}

pub proof fn nobody_becomes_known_by_waiting(
  state: State,
  pool: [StandIn],
  now: Moment,
  later: Moment,
) {
  require now <= later, state.knows_none_of(pool, now)
  claim state.knows_none_of(pool, later)
}

// Both parties of each open grant hold its stand-in, until `cooling` after it closes. If they're
// blocked, it has none.
pub spec fn State.is_valid(self, now: Moment, cooling: Period) -> Bool {
  every trip: Text {
    if @grants.row(trip) is some(grant)
        and grant.is_open(now)
        and grant.stand_in is some(stand_in) {
      backs(@lease(grant.rider, stand_in), trip, grant, grant.driver, cooling)
        and backs(@lease(grant.driver, stand_in), trip, grant, grant.rider, cooling)
        and not @has_block(grant.rider, grant.driver)
    }
  }
}

spec fn backs(
  found: Lease?,
  trip: Text,
  grant: Grant,
  callee: RealNumber,
  cooling: Period,
) -> Bool {
  held = found else return false
  if held.trip != trip or held.callee != callee { return false }
  free_at = held.free_at else return true
  grant.ending is some(ending) and ending.closes_at + cooling <= free_at
}

pub spec fn State.is_new(self) -> Bool { identical(self, State {}) }

// What `State.rules` proves of every change, and all that guarantees.stet knows about one.
pub spec fn may_follow(before: State, after: State, now: Moment, cooling: Period) -> Bool {
  if before.is_valid(now, cooling) {
    after.is_valid(now, cooling) and every caller: RealNumber, stand_in: StandIn {
      respects_cooling(before.lease(caller, stand_in), after.lease(caller, stand_in), now, cooling)
    }
  }
}

// A lease that has no end belongs to a trip that's under way, and whose grant is still using it.
spec fn State.has_no_idle_lease(self) -> Bool {
  every caller: RealNumber, stand_in: StandIn {
    if @lease(caller, stand_in) is some(held) and held.free_at is none {
      @grant_using(caller, stand_in, held) is some(grant) and grant.ending is none
    }
  }
}

pub proof fn starts_with_no_idle_lease() { claim State {}.has_no_idle_lease() }

// A lease ends just one cooling period after its number stops working. That's when its grant
// closes, or now if an open grant is leaving it. Nothing else moves its end.
spec fn ends_on_time(
  before: State,
  after: State,
  caller: RealNumber,
  stand_in: StandIn,
  now: Moment,
  cooling: Period,
) -> Bool {
  held = after.lease(caller, stand_in) else return true
  is_unchanged = before.lease(caller, stand_in) == held
  old_grant = before.grant_using(caller, stand_in, held)
  if after.grant_using(caller, stand_in, held) is some(grant) {
    if is_unchanged and old_grant == grant { return true }
    ending = grant.ending else return held.free_at is none
    return held.free_at == ending.closes_at + cooling
  }

  if old_grant is some(was) and was.is_open(now) {
    held.free_at == now + cooling
  } else {
    is_unchanged
  }
}

spec fn is_cut_short(was: Grant, grant: Grant) -> Bool {
  (was.ending is some(first) and grant.ending is some(next) and next.closes_at < first.closes_at)
    or (was.driver == grant.driver and was.stand_in is not none and grant.stand_in is none)
}

// The number is neither party's own, and isn't in use or cooling for another conversation of
// theirs.
spec fn State.is_free_for(self, trip: Text, grant: Grant, stand_in: StandIn, now: Moment) -> Bool {
  hides(stand_in, grant.rider, grant.driver)
    and not is_busy(@lease(grant.rider, stand_in), trip, grant.driver, now)
    and not is_busy(@lease(grant.driver, stand_in), trip, grant.rider, now)
}

pub spec fn is_busy(found: Lease?, trip: Text, other: RealNumber, now: Moment) -> Bool {
  found is some(held)
    and (held.trip != trip or held.callee != other)
    and not (held.free_at is some(time) and time <= now)
}

pub spec fn State.grant_using(self, caller: RealNumber, stand_in: StandIn, held: Lease) -> Grant? {
  grant = @grants.row(held.trip) else return none
  is_between = (grant.rider == caller and grant.driver == held.callee)
    or (grant.driver == caller and grant.rider == held.callee)
  if is_between and grant.stand_in == stand_in { grant } else { none }
}

pub State is saved_state.Stored {
  fn rules(before: State, after: State, edit tx: Tx) {
    State { grants, leases, blocks: _ } = after

    is_retained = grants.all_changes(before.grants, (_, old_grant, new_grant) => {
      was = old_grant else return true

      // Past its retention, a grant can only be removed, or give way to a new trip's.
      if was.ending is some(ending) and ending.forget_at <= tx.now {
        return new_grant?.ending is none
      }

      // Until its trip ends, it can be withdrawn.
      grant = new_grant else return was.ending is none
      grant.rider == was.rider
    })

    kept_retention = tx.keeps_rule(
      "a grant keeps its rider, and an ended trip's is kept just until its retention ends",
      is_retained,
    )
    proved require kept_retention

    policy = settings.Given<Policy>.get()
    cooling = policy.cooling
    all_cool = leases.all_changes(before.leases, (_, old_lease, new_lease) => {
      respects_cooling(old_lease, new_lease, tx.now, cooling)
    })

    tx.guard_rule("a number isn't reused until it has cooled", all_cool)

    if not tx.skips_proof {
      // No route or job even tries to reuse a number before it has cooled.
      proved require if before.is_valid(tx.now, 0s) { all_cool }

      // No change takes an open grant's number away, or cuts a cooling period short. `least` allows
      // for older rows that were saved under a shorter one.
      proved require every least: Period {
        if least <= cooling { may_follow(before, after, tx.now, least) }
      }

      // Only a block closes a grant early, or takes its number while it keeps its driver.
      proved require every trip: Text {
        if before.kept_grant(trip, tx.now) is some(was)
            and after.grants.row(trip) is some(grant)
            and is_cut_short(was, grant) {
          after.has_block(was.rider, was.driver)
        }
      }

      // While a grant keeps its driver, the number in the two's call histories isn't forgotten, and
      // they only get another if that one has left the pool or isn't free.
      proved require every trip: Text {
        if before.kept_grant(trip, tx.now) is some(was)
            and after.grants.row(trip) is some(grant)
            and grant.driver == was.driver
            and was.last_stand_in() is some(last)
            and grant.last_stand_in() != last {
          grant.stand_in is not none
            and not (policy.pool.has(last) and before.is_free_for(trip, was, last, tx.now))
        }
      }

      // No lease lasts longer than it has to, which would run the pool out early.
      proved require if before.has_no_idle_lease() { after.has_no_idle_lease() }
      proved require every caller: RealNumber, stand_in: StandIn {
        ends_on_time(before, after, caller, stand_in, tx.now, cooling)
      }

      // The server only starts if it knows nobody in its pool. That stays true, so no change lends
      // the number of someone who's known.
      proved require if before.knows_none_of(policy.pool, tx.now) {
        after.knows_none_of(policy.pool, tx.now)
      }

      proved require every trip: Text {
        if after.kept_grant(trip, tx.now)?.stand_in is some(number) {
          policy.pool.has(number) or before.kept_grant(trip, tx.now)?.stand_in == number
        }
      }
    }
  }
}

// Until a lease has cooled, it stays with its conversation. And whenever one is given an end, a
// whole cooling period is still to come.
pub fn respects_cooling(
  old_lease: Lease?,
  new_lease: Lease?,
  now: Moment,
  cooling: Period,
) -> Bool {
  if new_lease == old_lease { return true }
  if new_lease?.free_at is some(time) and time < now + cooling { return false }
  was = old_lease else return true
  was.has_cooled(now) or (new_lease is some(held) and held.is_for(was.trip, was.callee))
}
