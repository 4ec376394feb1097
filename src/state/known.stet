// Who the service still knows, so that it won't start with one of their numbers in its pool.
part of state

// Returns the position in the pool of the first number that belongs to someone who's still known.
pub fn State.find_known(self, pool: [StandIn], now: Moment) -> Int? {
  claim if result is some(first) {
    0 <= first < pool.size and @knows(pool[first], now) and @knows_none_of(pool[..first], now)
  } else {
    @knows_none_of(pool, now)
  }

  // Only the pool's numbers are gathered, since the grants may already fill the memory.
  people = Set.of(pool.map(number => RealNumber.of_stand_in(number)))
  parties = @parties_among(people, now)
  blocked = @blocked_among(people)
  pool.find_where(number => {
    person = RealNumber.of_stand_in(number)
    parties.has(person) or blocked.has(person) or @has_lease(number, now)
  })
}

fn State.parties_among(self, people: Set<RealNumber>, now: Moment) -> Set<RealNumber> {
  claim every person: RealNumber {
    result.has(person) == (people.has(person) and @is_party(person, now))
  }

  var parties = Set<RealNumber>()
  for row in @grants.all() {
    invariant every person in parties { people.has(person) and @is_party(person, now) }
    invariant every trip: Text, person: RealNumber {
      if people.has(person) and @has_party(trip, person, now) {
        parties.has(person) or _rest.rows_left().has(trip)
      }
    }

    grant = row.value()
    if grant.is_past_retention(now) { continue }
    if people.has(grant.rider) { parties.add(grant.rider) }
    if people.has(grant.driver) { parties.add(grant.driver) }
  }

  parties
}

fn State.blocked_among(self, people: Set<RealNumber>) -> Set<RealNumber> {
  claim every person: RealNumber {
    result.has(person) == (people.has(person) and @is_in_a_block(person))
  }

  var blocked = Set<RealNumber>()
  for row in @blocks.all() {
    invariant every person in blocked { people.has(person) and @is_in_a_block(person) }
    invariant every id: Text, person: RealNumber {
      if people.has(person) and @block_has(id, person) {
        blocked.has(person) or _rest.rows_left().has(id)
      }
    }

    block = row.value()
    if people.has(block.one) { blocked.add(block.one) }
    if people.has(block.other) { blocked.add(block.other) }
  }

  blocked
}

fn State.has_lease(self, caller: StandIn, now: Moment) -> Bool {
  claim result == @holds_a_number(caller, now)

  for row in @leases.all().under(caller) {
    invariant every stand_in: Text {
      if @holds(caller, stand_in, now) { _rest.rows_left().has((caller, stand_in)) }
    }

    prove @holds(caller, row.key().1, now) == not row.value().has_cooled(now)
    if not row.value().has_cooled(now) { return true }
  }

  false
}

spec fn State.has_party(self, trip: Text, person: RealNumber, now: Moment) -> Bool {
  @kept_grant(trip, now) is some(grant) and (grant.rider == person or grant.driver == person)
}

spec fn State.is_party(self, person: RealNumber, now: Moment) -> Bool {
  any trip: Text { @has_party(trip, person, now) }
}

spec fn State.block_has(self, id: Text, person: RealNumber) -> Bool {
  @blocks.row(id) is some(block) and (block.one == person or block.other == person)
}

spec fn State.is_in_a_block(self, person: RealNumber) -> Bool {
  any id: Text { @block_has(id, person) }
}

// The stand-in is in use or cooling for this caller.
spec fn State.holds(self, caller: Text, stand_in: Text, now: Moment) -> Bool {
  @leases.row((caller, stand_in)) is some(held) and not (held.free_at is some(time) and time <= now)
}

spec fn State.holds_a_number(self, caller: Text, now: Moment) -> Bool {
  any stand_in: Text { @holds(caller, stand_in, now) }
}

spec fn State.knows(self, number: StandIn, now: Moment) -> Bool {
  person = RealNumber.of_stand_in(number)
  @is_party(person, now) or @is_in_a_block(person) or @holds_a_number(number, now)
}

pub spec fn State.knows_none_of(self, pool: [StandIn], now: Moment) -> Bool {
  every number in pool { not @knows(number, now) }
}

pub proof fn nobody_becomes_known_by_waiting(
  state: State,
  pool: [StandIn],
  now: Moment,
  later: Moment,
) {
  require now <= later, state.knows_none_of(pool, now)
  claim state.knows_none_of(pool, later)
}
