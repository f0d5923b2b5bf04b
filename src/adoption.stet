// Adopting a budget makes its funding final.
import calls { Seen }
import server/backend { Staff, Tx, User }
import ../share/board { Basis }
import ./access
import ./notices
import ./overview
import ./ranking
import ./state { Budget, State }

export mutation adopt(
  staff: Staff,
  edit db: State,
  edit tx: Tx,
  budget_id: Text,
  seen: Seen<Basis>,
) {
  user = User.of_staff(staff)
  budget = access.open_budget(db, user, budget_id)
  seen.check_unchanged(ranking.board_of(db, user, budget_id).basis())
  standings = overview.standings(db, user, budget_id)
  if standings.first_where(it => it.status == :handed_in) is some(undecided) {
    fail calls.invalid("Accept or return the ladder from {undecided.department} first.")
  }

  db.budgets.put(budget_id, Budget { ..budget, adopted_at: tx.now })
  for standing in standings { notices.tell_head(db, edit tx, standing.id, :adopted) }
}

export mutation reopen(staff: Staff, edit db: State, budget_id: Text, adopted_at: Seen<Moment?>) {
  budget = access.budget(db, User.of_staff(staff), budget_id)
  adopted_at.check_unchanged(budget.adopted_at)
  db.budgets.put(budget_id, Budget { ..budget, adopted_at: none })
}
