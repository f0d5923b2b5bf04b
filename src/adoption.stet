// Adopting a budget makes its funding final.
import calls { Seen }
import server/backend { Staff, Tx, User }
import ../share/board { Basis }
import ./access
import ./ranking
import ./state { Budget, LadderId, State }

export mutation adopt(
  staff: Staff,
  edit db: State,
  edit tx: Tx,
  budget_id: Text,
  seen: Seen<Basis>,
) {
  user = User.of_staff(staff)
  budget = access.open_budget(db, user, budget_id)
  seen.check_unchanged(ranking.board_of(db, user, budget_id).basis())
  for (department_id, department) in db.departments.all().to_list() {
    if access.ladder(db, user, LadderId { budget_id, department_id })?.status == :handed_in {
      fail calls.invalid("Accept or return the ladder from {department.name} first.")
    }
  }

  db.budgets.put(budget_id, Budget { ..budget, adopted_at: tx.now })
}

export mutation reopen(staff: Staff, edit db: State, budget_id: Text, adopted_at: Seen<Moment?>) {
  budget = access.budget(db, User.of_staff(staff), budget_id)
  adopted_at.check_unchanged(budget.adopted_at)
  db.budgets.put(budget_id, Budget { ..budget, adopted_at: none })
}
