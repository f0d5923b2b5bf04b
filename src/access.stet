// Who may see and do what. An export that's only for directors takes `Staff`. The rest get their
// rows from these functions, and don't test the user themselves.
import calls
import server/backend { User }
import server/private_rows
import server/store
import ../share/turns { rungs }
import ./outcome { Outcome }
import ./roles { is_director }
import ./state { Budget, Department, Event, Ladder, LadderId, State, Status }

// The departments that the user heads, by id, in the order of their names.
pub fn own_departments(db: State, user: User) -> List<(Text, Department)> {
  db.departments.all_by(it => it.name).to_list().filter(((_, it)) => it.head_id == user.id)
}

fn sees_budgets(db: State, user: User) -> Bool {
  is_director(user.role) or not own_departments(db, user).is_empty()
}

// The budgets that the user may see, by id, with the newest first.
pub fn budgets(db: State, user: User) -> List<(Text, Budget)> {
  if sees_budgets(db, user) { db.budgets.all().reversed().to_list() } else { [] }
}

pub fn budget(db: State, user: User, id: Str) -> Budget {
  if sees_budgets(db, user) and db.budgets.get(id) is some(found) { return found }
  fail calls.not_found("There's no such budget.")
}

const adopted = "This budget has been adopted, so it can't change unless a director reopens it."

pub fn open_budget(db: State, user: User, id: Str) -> Budget {
  found = budget(db, user, id)
  if db.is_adopted(id) { fail calls.forbidden(adopted) }
  found
}

pub fn department(db: State, user: User, id: Str) -> Department {
  if not is_director(user.role) and not db.is_head(user.id, id) {
    fail calls.not_found("That isn't one of your departments.")
  }

  db.departments.get(id) else fail calls.not_found("There's no such department.")
}

// Returns none if there's no such ladder, or if the user may not see its steps.
pub fn ladder(db: State, user: User, id: LadderId) -> Ladder? {
  claim if result is some(shown) {
    db.is_head(user.id, id.department_id) or (is_director(user.role) and shown.status != :draft)
  }

  // It's the ladder that was asked for, and it isn't kept from anyone who may see it.
  spec saved = db.saved_ladder(id.budget_id, id.department_id)
  claim result is none or result == saved
  claim if db.is_head(user.id, id.department_id) { result == saved }
  claim if is_director(user.role) and saved?.status != :draft { result == saved }

  stored = try db.ladders.get(id.key())
  found = try stored.read(private_rows.read_as(stored.owner))
  is_shown =
    db.is_head(user.id, id.department_id) or (is_director(user.role) and found.status != :draft)
  if is_shown { copy found } else { none }
}

// Returns a page of a ladder's events, with the newest first. The first page's cursor is "".
pub fn history(db: State, user: User, id: LadderId, cursor: Str) -> store.Page<Event> {
  claim result.items.is_empty() or is_director(user.role) or db.is_head(user.id, id.department_id)

  // A head can make a history as long as they like, so nothing reads all of one.
  claim result.items.size <= 50

  if not is_director(user.role) and not db.is_head(user.id, id.department_id) {
    return store.Page {}
  }

  reader = private_rows.read_as(id.department_id)
  db.history.all()
    .under(id.key())
    .reversed()
    .page(cursor, 50, (_, stored) => stored.read(reader).map(it => copy it))
}

// This reads the amounts in other departments' ladders, but gives out only one sum of them. It's
// none unless the ladder is accepted.
pub fn outcome_of(db: State, user: User, id: LadderId) -> Outcome? {
  spec may_ask = is_director(user.role) or db.is_head(user.id, id.department_id)
  spec is_accepted = db.saved_ladder(id.budget_id, id.department_id)?.status == :accepted
  claim (result is not none) == (may_ask and is_accepted and db.budgets.has(id.budget_id))
  claim if result is some(told) and db.budgets.row(id.budget_id) is some(found) {
    told.is_right(
      db.ranking(id.budget_id),
      db.ranked_amounts(id.budget_id),
      found.terms.total,
      id.department_id,
    )
  }

  if ladder(db, user, id)?.status != :accepted { return none }
  total = (try db.budgets.get(id.budget_id)).terms.total
  ranking = db.ranking(id.budget_id)
  amounts = rungs(ranking).map(rung => {
    stored =
      db.ladders.get((id.budget_id, rung.department_id)) else panic("a ranked step has a ladder")
    (stored.read(private_rows.read_as(stored.owner)) else never).steps[rung.level].amount
  })

  outcome.of(ranking, amounts, total, id.department_id)
}

// ## Changing a ladder

// Returns why the user may not write this ladder, or none if they may. The page is told the answer,
// so it offers only what the server would allow.
pub fn edit_refusal(db: State, user: User, id: LadderId) -> Str? {
  claim (result is none)
    == (db.is_head(user.id, id.department_id)
      and not db.is_adopted(id.budget_id)
      and (db.ladders.has(id.key()) or db.departments.row(id.department_id)?.is_retired == false))

  if not db.is_head(user.id, id.department_id) {
    return "Only the department's head can change its ladder, or hand it in."
  }

  if db.is_adopted(id.budget_id) { return adopted }
  if db.departments.get(id.department_id)?.is_retired == true and not db.ladders.has(id.key()) {
    return "This department has been retired, so it can't start a ladder."
  }

  none
}

// Returns none if the ladder has yet to be started.
pub fn ladder_to_edit(db: State, user: User, id: LadderId) -> Ladder? {
  claim if succeeds {
    identical(db.saved_ladder(id.budget_id, id.department_id), result)
  }

  _ = budget(db, user, id.budget_id)
  _ = department(db, user, id.department_id)
  if edit_refusal(db, user, id) is some(reason) { fail calls.forbidden(reason) }
  ladder(db, user, id)
}

pub type Decision = accept | send_back

// The first row that matches wins.
table decision_rules(decision: Decision, status: Status, is_own: Bool) -> Str? {
  _       | :draft    | _    => not_handed_in
  _       | :returned | _    => "This ladder has been returned, and hasn't been handed in again."
  :accept | :accepted | _    => "This ladder has already been accepted."
  :accept | _         | true => "This ladder is your own, so another director has to accept it."
  _       | _         | _    => none
}

const not_handed_in = "This ladder isn't handed in. Its head may be changing it."

pub fn decision_refusal(db: State, user: User, id: LadderId, decision: Decision) -> Str? {
  spec is_ready = db.saved_ladder(id.budget_id, id.department_id) is some(saved)
    and match decision {
      :accept => saved.status == :handed_in
        and saved.author_id != user.id
        and not saved.earlier_author_ids.has(user.id)
        and not db.history_shows_work(user.id, id.budget_id, id.department_id)
        and not db.is_head(user.id, id.department_id)
      :send_back => saved.status is :handed_in | :accepted
    }

  claim (result is none)
    == (is_ready and is_director(user.role) and not db.is_adopted(id.budget_id))

  if not is_director(user.role) { return "Only a finance director can decide on a ladder." }
  if db.is_adopted(id.budget_id) { return adopted }
  found = ladder(db, user, id) else return not_handed_in
  is_own = db.is_head(user.id, id.department_id) or db.had_a_hand_in(user.id, id, found)
  decision_rules(decision, found.status, is_own)
}

pub fn ladder_to_decide(db: State, user: User, id: LadderId, decision: Decision) -> Ladder {
  claim if succeeds { db.saved_ladder(id.budget_id, id.department_id) == result }
  claim if succeeds and decision is :accept {
    result.status == :handed_in and not result.has_author(user.id)
  }

  if decision_refusal(db, user, id, decision) is some(reason) { fail calls.forbidden(reason) }
  ladder(db, user, id) else panic("decision_refusal has just found it")
}
