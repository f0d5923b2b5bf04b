// Adopting a budget makes its funding final.
import calls { Seen }
import unicode
import server/backend { Staff, Tx, User }
import ../share/board { Basis }
import ./access
import ./notices
import ./overview
import ./ranking
import ./roles { is_director }
import ./state { Budget, LadderId, State }

export mutation adopt(
  staff: Staff,
  edit db: State,
  edit tx: Tx,
  budget_id: Text,
  seen: Seen<Basis>,
) {
  claim if succeeds {
    db.is_adopted(budget_id) and ranking.is_current(seen.value, db, budget_id)
  }

  user = User.of_staff(staff)
  budget = access.open_budget(db, user, budget_id)
  seen.check_unchanged(ranking.board_of(db, user, budget_id).basis())
  if undecided(db, user, budget_id).min_by(name => unicode.name_key(name)) is some(department) {
    fail calls.invalid("Accept or return the ladder from {department} first.")
  }

  standings = overview.standings(db, user, budget_id)
  db.budgets.put(budget_id, Budget { ..budget, adopted_at: tx.now })
  for standing in standings { notices.tell_head(db, edit tx, standing.id, :adopted) }
}

// Returns the names of the departments whose ladders await a decision.
fn undecided(db: State, user: User, budget_id: Str) -> List<Text> {
  claim if succeeds and is_director(user.role) and result.is_empty() {
    every id: Text { db.saved_ladder(budget_id, id)?.status != :handed_in }
  }

  var names = List<Text>()
  for (_, department_id) in db.ladders.all().under(budget_id).keys() {
    if access.ladder(db, user, LadderId { budget_id, department_id })?.status == :handed_in {
      names.push(access.department(db, user, department_id).name)
    }
  }

  names
}

export mutation reopen(staff: Staff, edit db: State, budget_id: Text, adopted_at: Seen<Moment?>) {
  budget = access.budget(db, User.of_staff(staff), budget_id)
  adopted_at.check_unchanged(budget.adopted_at)
  db.budgets.put(budget_id, Budget { ..budget, adopted_at: none })
}
