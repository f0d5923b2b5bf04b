// Proves that a ladder's page gives away nothing of a ladder that its reader may not see, or of any
// scenario. Nothing calls this code. access.tests compares the other replies.
import calls { CallError }
import error
import server/backend { User }
import server/private_rows { Private }
import ./ladders { LadderPage }
import ./outcome
import ./roles { is_director }
import ./state { Ladder, LadderId, Scenarios, State }

type Reply = shown(LadderPage) | refused(CallError) | failed(error.Error)

fn reply_to(db: State, user: User, asked: LadderId) -> Reply {
  page = ladders.one(user, db, asked.budget_id, asked.department_id) catch e {
    match e {
      CallError(refusal) => return :refused(refusal)
      error.Error(failure) => return :failed(failure)
    }
  }

  :shown(page)
}

pub fn hidden_ladder_changes_no_page(
  edit db: State,
  user: User,
  asked: LadderId,
  hidden: LadderId,
  one: Ladder,
  other: Ladder,
) -> ProofOnly<Bool> fails nothing {
  claim result

  if db.departments.get(hidden.department_id)?.head_id == user.id { return proof_only(true) }

  // A director may see any ladder but a draft.
  if is_director(user.role) and (one.status != :draft or other.status != :draft) {
    return proof_only(true)
  }

  // The amounts of a ranked ladder show in what would reach another head's next step.
  if db.ranking(hidden.budget_id).has(hidden.department_id)
      and amounts_of(one) != amounts_of(other) {
    return proof_only(true)
  }

  db.ladders.put(hidden.key(), Private(hidden.department_id, one))
  before = reply_to(db, user, asked)
  spec first = db
  db.ladders.put(hidden.key(), Private(hidden.department_id, other))
  after = reply_to(db, user, asked)
  prove every place in 0..db.ranking(asked.budget_id).size {
    db.ranked_step(asked.budget_id, place)?.amount
      == first.ranked_step(asked.budget_id, place)?.amount
  }

  if before is :shown(early) and after is :shown(late) {
    prove identical(early.ladder, late.ladder)
    prove identical(early.history, late.history)
  }

  if before is :shown(early)
      and after is :shown(late)
      and early.outcome is some(was)
      and late.outcome is some(now) {
    proof outcome.only_one_is_right(
      was,
      now,
      db.ranking(asked.budget_id),
      db.ranked_amounts(asked.budget_id),
      late.budget.terms.total,
      asked.department_id,
    )
  }

  proof_only(identical(before, after))
}

fn amounts_of(ladder: Ladder) -> List<Int> { ladder.steps.map(step => Int(step.amount)) }

// Whatever scenarios there are, or if there are none, a ladder's page is the same for everyone.
pub fn scenarios_change_no_page(
  edit db: State,
  user: User,
  asked: LadderId,
  take others: Scenarios,
) -> ProofOnly<Bool> fails nothing {
  claim result

  before = reply_to(db, user, asked)
  db.scenarios = others
  after = reply_to(db, user, asked)
  if before is :shown(early) and after is :shown(late) {
    prove identical(early.ladder, late.ladder)
    prove identical(early.history, late.history)
  }

  if before is :shown(early)
      and after is :shown(late)
      and early.outcome is some(was)
      and late.outcome is some(now) {
    proof outcome.only_one_is_right(
      was,
      now,
      db.ranking(asked.budget_id),
      db.ranked_amounts(asked.budget_id),
      late.budget.terms.total,
      asked.department_id,
    )
  }

  proof_only(identical(before, after))
}
