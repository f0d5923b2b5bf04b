// The rules that every change to the saved data has to follow. `State.rules` runs them. Each looks
// at the rows that differ between `before` and `after`.
import server/saved_state { Tx }
import ./roles { is_director }
import ./state { State }

pub fn names_are_own(before: State, after: State, tx: Tx) -> Bool {
  after.names.all_changes(before.names, (id, _, _) => id == tx.user_id or is_director(tx.role))
}

pub fn only_directors_set_up(before: State, after: State, tx: Tx) -> Bool {
  after.departments.all_changes(before.departments, (_, _, _) => is_director(tx.role))
    and after.budgets.all_changes(before.budgets, (_, _, _) => is_director(tx.role))
}

pub fn heads_are_named_by_others(before: State, after: State, tx: Tx) -> Bool {
  after.departments.all_new_values(before.departments, it => it.head_id, id => id != tx.user_id)
}

// Otherwise a director could change what every head's amounts mean.
pub fn currency_stays(before: State, after: State) -> Bool {
  after.budgets.all_changes(before.budgets, (_, was, now) => {
    was is none or now is none or was?.currency == now?.currency
  })
}
