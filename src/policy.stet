// The operator's choices, which are read once at the start.
import settings
import ./numbers { RealNumber, StandIn }

pub type Period = Duration where it >= 0s

pub data Policy {
  pool: List<StandIn>,
  linger: Period,      // how long a grant stays open after its trip
  cooling: Period,     // how long a number that has stopped working for a caller isn't lent to them
  reopen_for: Period,  // how long a grant stays open for lost property
  retention: Period,   // how long a closed grant is kept, and so can be reopened
}

pub fn Policy.from_settings() -> Policy {
  Policy {
    pool: pool_from_settings(),
    linger: settings.duration("LINGER") else 10m,
    cooling: settings.duration("COOLING") else 24h,
    reopen_for: settings.duration("REOPEN_FOR") else 24h,
    retention: settings.duration("RETENTION") else (24h * 90),
  }
}

fn pool_from_settings() -> List<StandIn> {
  var pool = List<StandIn>()
  for item in settings.list("POOL") else [] {
    stand_in =
      StandIn.of(item) else fail settings.invalid("POOL", "each number must look like +14155550123")
    if pool.has(stand_in) { fail settings.invalid("POOL", "a number is listed twice") }
    pool.push(stand_in)
  }

  if pool.is_empty() {
    fail settings.invalid("POOL", "list the stand-in numbers, with commas between")
  }

  pool
}

// Such a number can't join a trip, since a call that was passed on to it would come straight back
// to the phone system.
pub fn Policy.lends(self, number: RealNumber) -> Bool {
  @pool.any(stand_in => number.is_same_as(stand_in))
}

// Numbers are tried in the pool's order. Starting each search at a random place spreads the calls
// over the pool, and makes it rare to get a number back the moment that it has cooled.
pub fn Policy.with_pool_rotated(self) -> Policy {
  claim is_permutation(result.pool, @pool)
  claim result == Policy { ..self, pool: result.pool }

  first = Random.below(@pool.size)
  Policy { ..self, pool: @pool[first..] + @pool[..first] }
}
