// Who may see and do what. An export that's only for directors takes `Staff`. The rest get their
// rows from these functions, and don't test the user themselves.
import calls
import server/backend { User }
import server/private_rows
import ./roles { is_director }
import ./state { Budget, Department, Ladder, LadderId, State }

// The departments that the user heads, by id, in the order of their names.
pub fn own_departments(db: State, user: User) -> List<(Text, Department)> {
  db.departments.all_by(it => it.name).to_list().filter(((_, it)) => it.head_id == user.id)
}

fn sees_budgets(db: State, user: User) -> Bool {
  is_director(user.role) or not own_departments(db, user).is_empty()
}

// The budgets that the user may see, by id, with the newest first.
pub fn budgets(db: State, user: User) -> List<(Text, Budget)> {
  if sees_budgets(db, user) { db.budgets.all().reversed().to_list() } else { [] }
}

pub fn budget(db: State, user: User, id: Str) -> Budget {
  if sees_budgets(db, user) and db.budgets.get(id) is some(found) { return found }
  fail calls.not_found("There's no such budget.")
}

pub fn department(db: State, user: User, id: Str) -> Department {
  if not is_director(user.role) and not db.is_head(user.id, id) {
    fail calls.not_found("That isn't one of your departments.")
  }

  db.departments.get(id) else fail calls.not_found("There's no such department.")
}

// Returns none if there's no such ladder, or if the user may not see its steps.
pub fn ladder(db: State, user: User, id: LadderId) -> Ladder? {
  claim if result is some(shown) {
    db.is_head(user.id, id.department_id) or (is_director(user.role) and shown.status != :draft)
  }

  stored = try db.ladders.get(id.key())
  found = try stored.read(private_rows.read_as(stored.owner))
  is_shown =
    db.is_head(user.id, id.department_id) or (is_director(user.role) and found.status != :draft)
  if is_shown { copy found } else { none }
}

// Returns why the user may not write this ladder, or none if they may. The page is told the answer,
// so it offers only what the server would allow.
pub fn edit_refusal(db: State, user: User, id: LadderId) -> Str? {
  if not db.is_head(user.id, id.department_id) {
    return "Only the department's head can change its ladder, or hand it in."
  }

  if db.departments.get(id.department_id)?.is_retired == true and not db.ladders.has(id.key()) {
    return "This department has been retired, so it can't start a ladder."
  }

  none
}

// Returns none if the ladder has yet to be started.
pub fn ladder_to_edit(db: State, user: User, id: LadderId) -> Ladder? {
  _ = budget(db, user, id.budget_id)
  _ = department(db, user, id.department_id)
  if edit_refusal(db, user, id) is some(reason) { fail calls.forbidden(reason) }
  ladder(db, user, id)
}
