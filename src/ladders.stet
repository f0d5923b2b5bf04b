// A department's ladder, which its head writes and hands in.
import calls { Edit, Seen }
import server/backend { Tx, User }
import ../share/steps { Step, Steps }
import ./access
import ./account
import ./budgets { ShownBudget }
import ./history { HistoryPage }
import ./notices
import ./outcome { Outcome }
import ./state { Ladder, LadderId, Note, State, Status }

// `steps` is empty if the head hasn't started, or if they're a draft and the user isn't the head.
pub data ShownLadder {
  id: LadderId,
  department: Text,
  color: Int,
  head_name: Text?,
  status: Status?,
  steps: List<Step>,
  reviewed_steps: List<Step>,
  revision: Int,
  is_by_former_head: Bool,  // The steps shown were last changed by an account that isn't the head.
  takes_part: Bool,         // The department has a ladder, or may yet start one.
  may_edit: Bool,
  may_accept: Bool,
  may_send_back: Bool,
}

pub data LadderPage {
  budget: ShownBudget,
  ladder: ShownLadder,
  history: HistoryPage,
  outcome: Outcome?,
}

pub fn shown(db: State, user: User, id: LadderId) -> ShownLadder {
  department = access.department(db, user, id.department_id)
  ladder = access.ladder(db, user, id)
  may_start = not department.is_retired and not db.is_adopted(id.budget_id)
  ShownLadder {
    id,
    department: department.name,
    color: department.color,
    head_name: department.head_id.map(head_id => account.name_of(db, head_id)),
    status: ladder?.status else if db.ladders.has(id.key()) { some(:draft) } else { none },
    steps: ladder?.steps else [],
    reviewed_steps: ladder?.reviewed_steps else [],
    revision: ladder?.revision else 0,
    is_by_former_head: ladder is some(found) and not db.is_head(found.author_id, id.department_id),
    takes_part: db.ladders.has(id.key()) or may_start,
    may_edit: access.edit_refusal(db, user, id) is none,
    may_accept: access.decision_refusal(db, user, id, :accept) is none,
    may_send_back: access.decision_refusal(db, user, id, :send_back) is none,
  }
}

export query one(user: User, db: State, budget_id: Text, department_id: Text) -> LadderPage {
  // A head is told just when the steps were last changed by another account.
  claim if succeeds and db.is_head(user.id, department_id) {
    result.ladder.is_by_former_head
      == (db.saved_ladder(budget_id, department_id) is some(saved) and saved.author_id != user.id)
  }

  id = LadderId { budget_id, department_id }
  LadderPage {
    budget: budgets.shown(budget_id, access.budget(db, user, budget_id)),
    ladder: shown(db, user, id),
    history: history.shown(db, user, id),
    outcome: access.outcome_of(db, user, id),
  }
}

export query earlier_events(user: User, db: State, id: LadderId, cursor: Text) -> HistoryPage {
  _ = access.department(db, user, id.department_id)
  history.shown(db, user, id, cursor: cursor)
}

pub data EarlierLadder { budget_name: Text, steps: List<Step> }

// Returns the department's ladder from the last budget before this one, for a head to start from.
export query previous(
  user: User,
  db: State,
  budget_id: Text,
  department_id: Text,
) -> EarlierLadder? {
  currency = access.budget(db, user, budget_id).currency
  _ = access.department(db, user, department_id)
  for (id, budget) in access.budgets(db, user) {
    if id >= budget_id or budget.currency != currency { continue }
    ladder = access.ladder(db, user, LadderId { budget_id: id, department_id }) else continue
    return EarlierLadder { budget_name: budget.terms.name, steps: ladder.steps }
  }

  none
}

// Any change makes the ladder a draft again. A new ladder's Edit starts from no steps.
export mutation save(
  user: User,
  edit db: State,
  edit tx: Tx,
  id: LadderId,
  change: Edit<List<Step>>,
) -> List<Step> {
  spec was = (old db).saved_ladder(id.budget_id, id.department_id)?.steps else []
  claim if succeeds {
    db.saved_ladder(id.budget_id, id.department_id) is some(now) and now.steps == change.over(was)
  }

  saved = access.ladder_to_edit(db, user, id)
  steps = Steps.of(change.over(saved?.steps else []))
    else fail calls.invalid("A ladder has a minimum, and up to 19 different extras.")
  if saved?.steps == steps { return steps }

  earlier = saved else Ladder { steps, status: :draft, author_id: user.id }
  db.put_ladder(id, earlier.with_steps(steps, user.id))
  if earlier.status != :draft { history.record(edit db, edit tx, id, :draft, none) }
  if earlier.status == :accepted { notices.tell_directors(db, edit tx, id, :changed) }
  steps
}

export mutation hand_in(
  user: User,
  edit db: State,
  edit tx: Tx,
  id: LadderId,
  revision: Seen<Int>,
  note: Note?,
) {
  claim if succeeds { db.gave_status(old db, id, revision.value, :handed_in) }

  saved = access.ladder_to_edit(db, user, id)
    else fail calls.invalid("Write the ladder before you hand it in.")
  if saved.status is :handed_in | :accepted {
    fail calls.invalid("This ladder has already been handed in.")
  }

  revision.check_unchanged(saved.revision)
  db.put_ladder(id, saved.with_status(:handed_in))
  history.record(edit db, edit tx, id, :handed_in, note)
  notices.tell_of_hand_in(db, edit tx, id, history.recent_hand_ins(db, user, id))
}
