// Who may see and do what. An export that's only for directors takes `Staff`. The rest get their
// rows from these functions, and don't test the user themselves.
import server/backend { User }
import ./roles { is_director }
import ./state { Budget, Department, State }

// The departments that the user heads, by id, in the order of their names.
pub fn own_departments(db: State, user: User) -> List<(Text, Department)> {
  db.departments.all_by(it => it.name).to_list().filter(((_, it)) => it.head_id == user.id)
}

fn sees_budgets(db: State, user: User) -> Bool {
  is_director(user.role) or not own_departments(db, user).is_empty()
}

// The budgets that the user may see, by id, with the newest first.
pub fn budgets(db: State, user: User) -> List<(Text, Budget)> {
  if sees_budgets(db, user) { db.budgets.all().reversed().to_list() } else { [] }
}
