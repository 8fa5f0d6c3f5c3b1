// The tests behind `State.rules` and `State.invariants`, which say in words what each one is for.
// Each compares the State before a change with the State after it, and reads only what changed.
import server/saved_state { Tx }
import ./roles { Role }
import ./state { State }

fn is_by_manager(tx: Tx) -> Bool { tx.role >= Role.manager.rank() }

// ## People and districts

pub fn names_are_own(before: State, after: State, tx: Tx) -> Bool {
  after.names.all_changes(before.names, (id, _, _) => id == tx.user_id or is_by_manager(tx))
}

pub fn manager_keeps_districts(before: State, after: State, tx: Tx) -> Bool {
  after.districts.all_changes(
    before.districts,
    (_, _, now) => is_by_manager(tx) and now is not none,
  )
}

pub fn manager_places_engineers(before: State, after: State, tx: Tx) -> Bool {
  after.engineers.all_changes(before.engineers, (_, _, _) => is_by_manager(tx))
}

// ## Outings

pub fn manager_runs_outings(before: State, after: State, tx: Tx) -> Bool {
  after.outings.all_changes(before.outings, (_, was, now) => {
    is_by_manager(tx) or (was?.plan == now?.plan and was?.status == now?.status)
  })
}

pub fn decisions_are_final(before: State, after: State) -> Bool {
  after.outings.all_changes(before.outings, (_, was, now) => {
    now is not none and (was is none or was?.status == :open)
  })
}

pub fn history_is_kept(before: State, after: State, tx: Tx) -> Bool {
  is_recorded = after.outings.all_changes(before.outings, (id, _, _) => {
    after.history.count_under(id) > before.history.count_under(id)
  })

  is_recorded and after.history.all_changes(before.history, (_, was, now) => {
    was is none and now?.user_id == tx.user_id
  })
}

// ## Allowances

pub fn manager_sets_allowances(before: State, after: State, tx: Tx) -> Bool {
  after.allowances.all_changes(before.allowances, (_, _, _) => is_by_manager(tx))
}
