// The stored data, and the rules that every change to it has to pass.
import settings
import server/saved_state { Tx }
import server/store
import ./grant { Grant }
import ./lease { Lease }
import ./numbers { RealNumber, StandIn }
import ./policy { Period, Policy }

pub type State {
  pub grants: store.Table<Text, Grant> = store.Table(),      // by trip
  leases: store.Table<(Text, Text), Lease> = store.Table(),  // by caller and stand-in
}

pub State is store.Tables

pub const database = saved_state.Database<State>.new()

pub fn State.lease(self, caller: RealNumber, stand_in: StandIn) -> Lease? {
  @leases.get(caller.key_with(stand_in))
}

pub fn State.put_lease(edit self, caller: RealNumber, stand_in: StandIn, take held: Lease) {
  @leases.put(caller.key_with(stand_in), held)
}

pub State is saved_state.Stored {
  fn rules(before: State, after: State, edit tx: Tx) {
    State { grants, leases } = after

    same_rider = grants.all_changes(before.grants, (_, old_grant, new_grant) => {
      was = old_grant else return true
      new_grant?.rider == was.rider
    })

    tx.guard_rule("a grant stays with its rider", same_rider)

    cooling = settings.Given<Policy>.get().cooling
    all_cool = leases.all_changes(before.leases, (_, old_lease, new_lease) => {
      respects_cooling(old_lease, new_lease, tx.now, cooling)
    })

    tx.guard_rule("a number isn't reused until it has cooled", all_cool)
  }
}

// Until a lease has cooled, it stays with its conversation. And whenever one is given an end, a
// whole cooling period is still to come.
fn respects_cooling(old_lease: Lease?, new_lease: Lease?, now: Moment, cooling: Period) -> Bool {
  if new_lease == old_lease { return true }
  if new_lease?.free_at is some(time) and time < now + cooling { return false }
  was = old_lease else return true
  was.has_cooled(now) or (new_lease is some(held) and held.is_for(was.trip, was.callee))
}
