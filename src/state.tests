// These break the rules on purpose, so that it's noticed if one is weakened.
import ./scene { ann, bea, dan, eli, red }

const noon = Moment.from_seconds(43_200)

fn real(text: Str) -> RealNumber {
  RealNumber.parse(text) else panic("a test's number is valid")
}

fn is_allowed(before: State, after: State) -> Bool {
  var tx = saved_state.fake_tx("dispatch", noon)
  policy = Policy { pool: [red], linger: 0s, cooling: 1h, reopen_for: 0s, retention: 0s }
  with settings.Given = settings.give(policy) { saved_state.run_rules(before, after, edit tx) }
  tx.broken_rule is none
}

fn leased(trip: grant.TripId, callee: Str, free_at: Moment?) -> State {
  var state = State {}
  state.put_lease(real(ann), red, Lease { trip, callee: real(callee), free_at })
  state
}

fn granted_to(rider: Str, ending: grant.Ending? = none) -> State {
  var state = State {}
  state.grants.put("t1", Grant { rider: real(rider), driver: real(dan), ending })
  state
}

test "a lease is only dropped or given to another conversation once it has cooled" {
  after = each(State {}, leased("t1", eli, none), leased("t2", dan, none))
  expect not is_allowed(leased("t1", dan, none), after)
  expect not is_allowed(leased("t1", dan, noon + 1ms), after)
  expect is_allowed(leased("t1", dan, noon), after)
}

test "a cooling period isn't cut short" {
  before = leased("t1", dan, each(none, some(noon + 2h)))
  expect not is_allowed(before, leased("t1", dan, noon + 1h - 1ms))
  expect is_allowed(before, leased("t1", dan, noon + 1h))
}

test "a grant stays with its rider" { expect not is_allowed(granted_to(ann), granted_to(bea)) }

test "an open grant isn't removed" { expect not is_allowed(granted_to(ann), State {}) }

test "a closed grant is only removed once its retention has ended" {
  closed = grant.Ending { closes_at: noon - 1h, forget_at: noon, is_reopened: false }
  expect is_allowed(granted_to(ann, closed), State {})
  expect not is_allowed(granted_to(ann, grant.Ending { ..closed, forget_at: noon + 1ms }), State {})
}
