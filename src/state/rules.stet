// The rules that every change to the stored data has to pass.
part of state

pub State is saved_state.Stored {
  fn rules(before: State, after: State, edit tx: Tx) {
    State { grants, leases, blocks: _ } = after
    policy = settings.Given<Policy>.get()

    // These two are checked at every save.
    is_retained = grants.all_changes(before.grants, (_, old_grant, new_grant) => {
      respects_retention(old_grant, new_grant, tx.now)
    })

    kept_retention = tx.keeps_rule(
      "a grant keeps its rider, and an ended trip's is kept just until its retention ends",
      is_retained,
    )
    proved require kept_retention

    all_cool = leases.all_changes(before.leases, (_, old_lease, new_lease) => {
      respects_cooling(old_lease, new_lease, tx.now, policy.cooling)
    })

    tx.guard_rule("a number isn't reused until it has cooled", all_cool)

    // These are proved of every route and job, and never run.
    if not tx.skips_proof {
      proved require never_tries_early_reuse(before, tx.now, all_cool)
      proved require keeps_numbers_reserved(before, after, tx.now, policy.cooling)
      proved require only_a_block_cuts_grants_short(before, after, tx.now)
      proved require keeps_last_numbers(before, after, tx.now, policy.pool)
      proved require leaves_no_idle_lease(before, after)
      proved require leases_end_on_time(before, after, tx.now, policy.cooling)
      proved require keeps_pool_unknown(before, after, tx.now, policy.pool)
      proved require lends_only_from_pool(before, after, tx.now, policy.pool)
    }
  }
}

fn respects_retention(old_grant: Grant?, new_grant: Grant?, now: Moment) -> Bool {
  was = old_grant else return true

  // Past its retention, a grant can only be removed, or give way to a new trip's.
  if was.ending is some(ending) and ending.forget_at <= now { return new_grant?.ending is none }

  // Until its trip ends, it can be withdrawn.
  grant = new_grant else return was.ending is none
  grant.rider == was.rider
}

// Until a lease has cooled, it stays with its conversation. And whenever one is given an end, a
// whole cooling period is still to come.
pub fn respects_cooling(
  old_lease: Lease?,
  new_lease: Lease?,
  now: Moment,
  cooling: Period,
) -> Bool {
  if new_lease == old_lease { return true }
  if new_lease?.free_at is some(time) and time < now + cooling { return false }
  was = old_lease else return true
  was.has_cooled(now) or (new_lease is some(held) and held.is_for(was.trip, was.callee))
}

// No route or job even tries to reuse a number before it has cooled.
spec fn never_tries_early_reuse(before: State, now: Moment, all_cool: Bool) -> Bool {
  if before.is_valid(now, 0s) { all_cool }
}

// No change takes an open grant's number away, or cuts a cooling period short. `least` allows for
// older rows that were saved under a shorter one.
pub spec fn keeps_numbers_reserved(
  before: State,
  after: State,
  now: Moment,
  cooling: Period,
) -> Bool {
  every least: Period {
    if least <= cooling { may_follow(before, after, now, least) }
  }
}

// This is all that guarantees.stet knows about a change.
pub spec fn may_follow(before: State, after: State, now: Moment, cooling: Period) -> Bool {
  if before.is_valid(now, cooling) {
    after.is_valid(now, cooling) and every caller: RealNumber, stand_in: StandIn {
      respects_cooling(before.lease(caller, stand_in), after.lease(caller, stand_in), now, cooling)
    }
  }
}

// Only a block closes a grant early, or takes its number while it keeps its driver.
spec fn only_a_block_cuts_grants_short(before: State, after: State, now: Moment) -> Bool {
  every trip: Text {
    if before.kept_grant(trip, now) is some(was)
        and after.grants.row(trip) is some(grant)
        and is_cut_short(was, grant) {
      after.has_block_between(was.rider, was.driver)
    }
  }
}

spec fn is_cut_short(was: Grant, grant: Grant) -> Bool {
  (was.ending is some(first) and grant.ending is some(next) and next.closes_at < first.closes_at)
    or (was.driver == grant.driver and was.stand_in is not none and grant.stand_in is none)
}

// While a grant keeps its driver, the number in the two's call histories isn't forgotten, and they
// only get another if that one has left the pool or isn't free.
spec fn keeps_last_numbers(before: State, after: State, now: Moment, pool: [StandIn]) -> Bool {
  every trip: Text {
    if before.kept_grant(trip, now) is some(was)
        and after.grants.row(trip) is some(grant)
        and grant.driver == was.driver
        and was.last_stand_in() is some(last)
        and grant.last_stand_in() != last {
      grant.stand_in is not none
        and not (pool.has(last) and before.is_free_for(trip, was, last, now))
    }
  }
}

// The number is neither party's own, and isn't in use or cooling for another conversation of
// theirs.
spec fn State.is_free_for(self, trip: Text, grant: Grant, stand_in: StandIn, now: Moment) -> Bool {
  hides(stand_in, grant.rider, grant.driver)
    and not is_busy(@lease(grant.rider, stand_in), trip, grant.driver, now)
    and not is_busy(@lease(grant.driver, stand_in), trip, grant.rider, now)
}

// A lease that lasted longer than it had to would run the pool out early.
spec fn leaves_no_idle_lease(before: State, after: State) -> Bool {
  if before.has_no_idle_lease() { after.has_no_idle_lease() }
}

// A lease that has no end belongs to a trip that's under way, and whose grant is still using it.
spec fn State.has_no_idle_lease(self) -> Bool {
  every caller: RealNumber, stand_in: StandIn {
    if @lease(caller, stand_in) is some(held) and held.free_at is none {
      @grant_using(caller, stand_in, held) is some(grant) and grant.ending is none
    }
  }
}

pub proof fn starts_with_no_idle_lease() { claim State {}.has_no_idle_lease() }

pub spec fn leases_end_on_time(before: State, after: State, now: Moment, cooling: Period) -> Bool {
  every caller: RealNumber, stand_in: StandIn {
    ends_on_time(before, after, caller, stand_in, now, cooling)
  }
}

// A lease ends just one cooling period after its number stops working. That's when its grant
// closes, or now if an open grant is leaving it. Nothing else moves its end.
spec fn ends_on_time(
  before: State,
  after: State,
  caller: RealNumber,
  stand_in: StandIn,
  now: Moment,
  cooling: Period,
) -> Bool {
  held = after.lease(caller, stand_in) else return true
  is_unchanged = before.lease(caller, stand_in) == held
  old_grant = before.grant_using(caller, stand_in, held)
  if after.grant_using(caller, stand_in, held) is some(grant) {
    if is_unchanged and old_grant == grant { return true }
    ending = grant.ending else return held.free_at is none
    return held.free_at == ending.closes_at + cooling
  }

  if old_grant is some(was) and was.is_open(now) {
    held.free_at == now + cooling
  } else {
    is_unchanged
  }
}

// The server only starts if it knows nobody in its pool. That stays true, so with the next rule, no
// change lends the number of someone who's known.
spec fn keeps_pool_unknown(before: State, after: State, now: Moment, pool: [StandIn]) -> Bool {
  if before.knows_none_of(pool, now) { after.knows_none_of(pool, now) }
}

spec fn lends_only_from_pool(before: State, after: State, now: Moment, pool: [StandIn]) -> Bool {
  every trip: Text {
    if after.kept_grant(trip, now)?.stand_in is some(number) {
      pool.has(number) or before.kept_grant(trip, now)?.stand_in == number
    }
  }
}
