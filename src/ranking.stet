// The one list into which a director weaves the steps of the accepted ladders.
import calls { Seen }
import server/backend { Staff, User }
import ../share/board { AcceptedLadder, Basis, Board }
import ../share/turns { ranked_count }
import ./access
import ./budgets { ShownBudget }
import ./roles { is_director }
import ./state { LadderId, State }

pub data RankingPage { budget: ShownBudget, board: Board }

pub spec fn is_as_saved(board: Board, db: State, budget_id: Str) -> Bool {
  board.turns == db.ranking(budget_id)
    and db.budgets.row(budget_id) is some(budget)
    and board.total == budget.terms.total
    and are_as_saved(board.ladders, db, budget_id)
}

pub spec fn are_as_saved(ladders: [AcceptedLadder], db: State, budget_id: Str) -> Bool {
  every ladder in ladders {
    db.saved_ladder(budget_id, ladder.department_id) is some(saved)
      and saved.status == :accepted
      and ladder.steps == saved.steps
      and ladder.revision == saved.revision
  }
}

// Says that nothing which a director was shown has changed since.
pub spec fn is_current(seen: Basis, db: State, budget_id: Str) -> Bool {
  seen.turns == db.ranking(budget_id)
    and db.budgets.row(budget_id) is some(budget)
    and seen.total == budget.terms.total
    and has_current_ladders(seen, db, budget_id)
}

pub spec fn has_current_ladders(seen: Basis, db: State, budget_id: Str) -> Bool {
  every shown in seen.revisions { db.saved_ladder(budget_id, shown.0)?.revision == shown.1 }
}

pub fn board_of(db: State, user: User, budget_id: Str) -> Board {
  claim if succeeds { is_as_saved(result, db, budget_id) }
  claim if succeeds { result.lineup == db.lineup(budget_id) }

  // A director gets every accepted ladder.
  claim if succeeds and is_director(user.role) {
    every id: Text {
      if db.departments.has(id) and db.saved_ladder(budget_id, id)?.status == :accepted {
        any ladder in result.ladders { ladder.department_id == id }
      }
    }
  }

  total = access.budget(db, user, budget_id).terms.total
  var accepted = List<AcceptedLadder>()
  for (department_id, department) in db.departments.all_by(it => it.name).to_list() {
    ladder = access.ladder(db, user, LadderId { budget_id, department_id }) else continue
    if ladder.status != :accepted { continue }
    accepted.push(AcceptedLadder {
      department_id,
      department: department.name,
      color: department.color,
      revision: ladder.revision,
      steps: ladder.steps,
    })
  }

  Board { turns: db.ranking(budget_id), lineup: db.lineup(budget_id), ladders: accepted, total }
}

export query one(staff: Staff, db: State, budget_id: Text) -> RankingPage {
  user = User.of_staff(staff)
  RankingPage {
    budget: budgets.shown(budget_id, access.budget(db, user, budget_id)),
    board: board_of(db, user, budget_id),
  }
}

// The page sends the whole ranking, so this one call adds, moves, takes out and undoes.
export mutation arrange(
  staff: Staff,
  edit db: State,
  budget_id: Text,
  seen: Seen<Basis>,
  turns: List<Text>,
) {
  claim if succeeds {
    db.ranking(budget_id) == turns and is_current(seen.value, old db, budget_id)
  }

  user = User.of_staff(staff)
  _ = access.open_budget(db, user, budget_id)
  check_move(db, user, budget_id, board_of(db, user, budget_id), seen, turns)
  db.rankings.put(budget_id, turns)
}

pub const stale_move =
  "The ranking, a ladder or the total has just changed, so that wasn't saved. Look again."

// What a move has to pass, whether `board` is live's or a scenario's.
pub fn check_move(
  db: State,
  user: User,
  budget_id: Str,
  board: Board,
  seen: Seen<Basis>,
  turns: [Text],
) {
  seen.check_unchanged(board.basis(), message: stale_move)
  check_rankable(db, user, budget_id, turns)
}

pub fn check_rankable(db: State, user: User, budget_id: Str, turns: [Text]) {
  if not turns.all(id => ranked_count(turns, id) <= rankable_count(db, user, budget_id, id)) {
    fail calls.invalid("Only the steps of accepted ladders can be ranked, and each only once.")
  }
}

fn rankable_count(db: State, user: User, budget_id: Str, department_id: Str) -> Int {
  ladder = access.ladder(db, user, LadderId { budget_id, department_id }) else return 0
  if ladder.status == :accepted { ladder.steps.size } else { 0 }
}
