// Who the service still knows, so that it won't start with one of their numbers in its pool.
part of state

// Returns the position in the pool of the first number that belongs to someone who's still known.
pub fn State.find_known(self, pool: [StandIn], now: Moment) -> Int? {
  claim if result is some(first) {
    0 <= first < pool.size and @knows(pool[first], now) and @knows_none_of(pool[..first], now)
  } else {
    @knows_none_of(pool, now)
  }

  // Only the pool's numbers are gathered, since the grants may already fill the memory.
  people = Set.of(pool.map(number => RealNumber.of_stand_in(number)))
  in_grants = named_among(people, @grants, now)
  in_blocks = named_among(people, @blocks, now)
  pool.find_where(number => {
    person = RealNumber.of_stand_in(number)
    in_grants.has(person) or in_blocks.has(person) or @search_for_uncooled_lease(number, now)
  })
}

// A row that names two people, until it's forgotten.
trait Pair {
  people(self) -> (read RealNumber, read RealNumber)
  is_forgotten(self, now: Moment) -> Bool
}

Grant is Pair {
  fn people(self) -> (read RealNumber, read RealNumber) { (@rider, @driver) }
  fn is_forgotten(self, now: Moment) -> Bool { @is_past_retention(now) }
}

Block is Pair {
  fn people(self) -> (read RealNumber, read RealNumber) { (@one, @other) }
  fn is_forgotten(self, _now: Moment) -> Bool { false }
}

// Returns those of the people whom one of the rows still names.
fn named_among<Row: Pair + Copy + Owned, By: store.Indexes<Text, Row>>(
  people: Set<RealNumber>,
  rows: store.Table<Text, Row, store.InMemory, By>,
  now: Moment,
) -> Set<RealNumber> {
  claim every person: RealNumber {
    result.has(person)
      == (people.has(person) and any id: Text { row_names(rows.row(id), person, now) })
  }

  var named = Set<RealNumber>()
  for row in rows.all() {
    invariant every person in named {
      people.has(person) and any id: Text { row_names(rows.row(id), person, now) }
    }

    invariant every id: Text, person: RealNumber {
      if people.has(person) and row_names(rows.row(id), person, now) {
        named.has(person) or _rest.rows_left().has(id)
      }
    }

    pair = row.value()
    if pair.is_forgotten(now) { continue }
    (one, other) = pair.people()
    if people.has(one) { named.add(one) }
    if people.has(other) { named.add(other) }
  }

  named
}

spec fn row_names<Row: Pair>(found: Row?, person: RealNumber, now: Moment) -> Bool {
  found is some(row)
    and not row.is_forgotten(now)
    and (row.people().0 == person or row.people().1 == person)
}

fn State.search_for_uncooled_lease(self, caller: StandIn, now: Moment) -> Bool {
  claim result == @has_any_uncooled_lease(caller, now)

  for row in @leases.all().under(caller) {
    invariant every stand_in: Text {
      if @has_uncooled_lease_on(caller, stand_in, now) { _rest.rows_left().has((caller, stand_in)) }
    }

    prove @has_uncooled_lease_on(caller, row.key().1, now) == not row.value().has_cooled(now)
    if not row.value().has_cooled(now) { return true }
  }

  false
}

pub spec fn State.knows_none_of(self, pool: [StandIn], now: Moment) -> Bool {
  every number in pool { not @knows(number, now) }
}

spec fn State.knows(self, number: StandIn, now: Moment) -> Bool {
  person = RealNumber.of_stand_in(number)
  @any_grant_names(person, now) or @any_block_names(person) or @has_any_uncooled_lease(number, now)
}

spec fn State.any_grant_names(self, person: RealNumber, now: Moment) -> Bool {
  any trip: Text {
    @kept_grant(trip, now) is some(grant) and (grant.rider == person or grant.driver == person)
  }
}

spec fn State.any_block_names(self, person: RealNumber) -> Bool {
  any id: Text {
    @blocks.row(id) is some(block) and (block.one == person or block.other == person)
  }
}

spec fn State.has_any_uncooled_lease(self, caller: Text, now: Moment) -> Bool {
  any stand_in: Text { @has_uncooled_lease_on(caller, stand_in, now) }
}

// The stand-in is in use or cooling for this caller.
spec fn State.has_uncooled_lease_on(self, caller: Text, stand_in: Text, now: Moment) -> Bool {
  @leases.row((caller, stand_in)) is some(held) and not (held.free_at is some(time) and time <= now)
}

pub proof fn nobody_becomes_known_by_waiting(
  state: State,
  pool: [StandIn],
  now: Moment,
  later: Moment,
) {
  require now <= later, state.knows_none_of(pool, now)
  claim state.knows_none_of(pool, later)
}
