// Removes the rows that are no longer needed, since they hold real numbers. Calls, cooling and
// retention go by the times in the rows, so they don't depend on when this runs.
part of state

pub fn add_cleanup(edit router: http.Router<Text>) {
  router.background(
    () => jobs.when_due(database, state => state.grants.times(it => it.forget_at), forget_grant)
  )
  router.background(
    () => jobs.when_due(database, state => state.leases.times(it => it.free_at), forget_lease)
  )
}

fn forget_grant(edit state: State, edit tx: Tx, trip: Text) {
  claim keeps_grants(old state, state, tx.now)

  if state.grants.get(trip) is some(grant) and grant.is_past_retention(tx.now) {
    state.grants.remove(trip)
  }
}

fn forget_lease(edit state: State, edit tx: Tx, key: (Text, Text)) {
  claim keeps_grants(old state, state, tx.now)

  if state.leases.get(key) is some(held) and held.has_cooled(tx.now) { state.leases.remove(key) }
}
