// Proves that a head and a director are told the same about funding, though a head's is worked out
// on the server and a director's on the page. Nothing calls this code.
import server/backend { Staff, User }
import ../share/board { Board, Line }
import ./ladders
import ./outcome { Outcome }
import ./ranking
import ./roles { is_director }
import ./rules
import ./state { State }

pub fn head_and_director_agree(
  db: State,
  head: User,
  director: Staff,
  budget_id: Text,
  department_id: Text,
) -> ProofOnly<Bool> fails nothing {
  claim result

  (page, board) = (
    ladders.one(head, db, budget_id, department_id),
    ranking.one(director, db, budget_id).board,
  ) catch _ {
    return proof_only(true)
  }

  told = page.outcome else return proof_only(true)
  lines = board.lines()
  proof amounts_are_as_saved(board, db, budget_id)
  proof_only(agrees_with(told, lines, board.total, department_id))
}

spec fn agrees_with(told: Outcome, lines: [Line], total: Int, department_id: Str) -> Bool {
  has_same_steps = told.ranked.size == lines.count(line => line.rung.department_id == department_id)
  has_same_funding = every level, step in told.ranked {
    lines.get(step.place) is some(line)
      and line.rung.department_id == department_id
      and line.rung.level == level
      and line.is_funded == step.is_funded
  }

  has_same_shortfall = if told.ranked.first_where(step => not step.is_funded) is some(next) {
    told.shortfall is some(needed) and total + needed == lines[next.place].running_total
  }

  has_same_steps and has_same_funding and has_same_shortfall
}

pub proof fn amounts_are_as_saved(board: Board, db: State, budget_id: Str) {
  require ranking.is_as_saved(board, db, budget_id)
  require every place in 0..board.turns.size { board.step_at(place) is not none }
  claim every place in 0..board.turns.size {
    board.step_at(place) == db.ranked_step(budget_id, place)
  }

  claim board.amounts() == db.ranked_amounts(budget_id)
}

// A step's amount is always there to be looked up, in the store and on a director's board.
pub fn every_ranked_step_is_found(
  db: State,
  user: User,
  budget_id: Text,
  place: Size,
) -> ProofOnly<Bool> fails nothing {
  claim result

  board = ranking.board_of(db, user, budget_id) catch _ { return proof_only(true) }
  if not is_director(user.role) or place >= board.turns.size { return proof_only(true) }
  proof_only(
    if rules.rankings_are_sound(db) and rules.ladders_are_sound(db) {
      db.ranked_step(budget_id, place) is some(step) and board.step_at(place) == step
    }
  )
}
