// These break the rules on purpose, so that it's noticed if one is weakened.
import ./exchange { change_driver, end_trip, open_grant, reopen }
import ./scene { ann, bea, blue, dan, eli, red }

const noon = Moment.from_seconds(43_200)

fn real(text: Str) -> RealNumber {
  RealNumber.parse(text) else panic("a test's number is valid")
}

fn is_allowed(before: State, after: State) -> Bool {
  var tx = saved_state.fake_tx("dispatch", noon)
  policy = Policy { pool: [red], linger: 0s, cooling: 1h, reopen_for: 0s, retention: 0s }
  with settings.Given = settings.give(policy) { saved_state.run_rules(before, after, edit tx) }
  tx.broken_rule is none
}

fn leased(trip: grant.TripId, callee: Str, free_at: Moment?) -> State {
  var state = State {}
  state.put_lease(real(ann), red, Lease { trip, callee: real(callee), free_at })
  state
}

fn granted_to(rider: Str, ending: grant.Ending? = none) -> State {
  var state = State {}
  state.grants.put("t1", Grant { rider: real(rider), driver: real(dan), ending })
  state
}

test "a lease is only dropped or given to another conversation once it has cooled" {
  after = each(State {}, leased("t1", eli, none), leased("t2", dan, none))
  expect not is_allowed(leased("t1", dan, none), after)
  expect not is_allowed(leased("t1", dan, noon + 1ms), after)
  expect is_allowed(leased("t1", dan, noon), after)
}

test "a cooling period isn't cut short" {
  before = leased("t1", dan, each(none, some(noon + 2h)))
  expect not is_allowed(before, leased("t1", dan, noon + 1h - 1ms))
  expect is_allowed(before, leased("t1", dan, noon + 1h))
}

test "a grant stays with its rider" { expect not is_allowed(granted_to(ann), granted_to(bea)) }

test "an open grant is only removed if its trip hasn't ended" {
  is_reopened = each(true, false)
  open = grant.Ending { closes_at: noon + 1h, forget_at: noon + 2h, is_reopened }
  expect not is_allowed(granted_to(ann, open), State {})
  expect is_allowed(granted_to(ann), State {})
}

test "a closed grant is only removed once its retention has ended" {
  closed = grant.Ending { closes_at: noon - 1h, forget_at: noon, is_reopened: false }
  expect is_allowed(granted_to(ann, closed), State {})
  expect not is_allowed(granted_to(ann, grant.Ending { ..closed, forget_at: noon + 1ms }), State {})
}

test "a grant past its retention isn't reopened, and only then can another take its id" {
  closed = grant.Ending { closes_at: noon - 1h, forget_at: noon, is_reopened: false }
  retained = grant.Ending { ..closed, forget_at: noon + 1ms }
  reopened = grant.Ending { closes_at: noon + 1h, forget_at: noon + 2h, is_reopened: true }
  expect not is_allowed(granted_to(ann, closed), granted_to(ann, reopened))
  expect is_allowed(granted_to(ann, retained), granted_to(ann, reopened))
  expect is_allowed(granted_to(ann, closed), granted_to(bea))
  expect not is_allowed(granted_to(ann, retained), granted_to(bea))
}

// The server won't start with the pools below, but the exchange doesn't rely on that.
fn lending(take pool: List<StandIn>) -> Policy {
  Policy { pool, linger: 10m, cooling: 24h, reopen_for: 24h, retention: 24h }
}

test "a party's own number is never their stand-in, even if it's put in the pool later" {
  var state = State {}
  _ = open_grant(edit state, lending([red]), "t1", real(ann), real(dan), noon)
  _ = end_trip(edit state, lending([red]), "t1", noon)
  expect reopen(edit state, lending([ann, dan]), "t1", noon) fails :no_number_free
}

test "a driver is replaced even if the rider's number has been put in the pool" {
  var state = State {}
  _ = open_grant(edit state, lending([red]), "t1", real(ann), real(dan), noon)
  expect change_driver(edit state, lending([ann, red]), "t1", real(eli), noon).stand_in is none
  expect exchange.callee(state, real(ann), red, noon) is none
    and exchange.callee(state, real(dan), red, noon) is none

  // Nor does the driver's own number stop a retry.
  retried = change_driver(edit state, lending([ann, eli, blue]), "t1", real(eli), noon)
  expect retried.stand_in == blue
  expect exchange.callee(state, real(ann), blue, noon) == real(eli)
  expect exchange.callee(state, real(eli), blue, noon) == real(ann)
}
