// The stored data, and the rules that every change to it has to pass.
import server/saved_state { Tx }
import server/store
import ./grant { Grant }

pub type State {
  pub grants: store.Table<Text, Grant> = store.Table(),  // by trip
}

pub State is store.Tables

pub const database = saved_state.Database<State>.new()

pub State is saved_state.Stored {
  fn rules(before: State, after: State, edit tx: Tx) {
    State { grants } = after

    same_rider = grants.all_changes(before.grants, (_, old_grant, new_grant) => {
      was = old_grant else return true
      new_grant?.rider == was.rider
    })

    tx.guard_rule("a grant stays with its rider", same_rider)
  }
}
