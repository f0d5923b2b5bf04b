// A budget is one round of requests, usually a year's.
import calls { Edit, Seen }
import fields
import server/backend { Staff, Tx, User }
import ./access
import ./state { Budget, Currency, State, Terms }

pub data ShownBudget { key id: Text, terms: Terms, currency: Currency, adopted_at: Moment? }

pub ShownBudget is fields.Fields

pub fn shown(id: Str, saved: Budget) -> ShownBudget {
  ShownBudget { id, terms: saved.terms, currency: saved.currency, adopted_at: saved.adopted_at }
}

export query list(user: User, db: State) -> List<ShownBudget> {
  access.budgets(db, user).map(((id, budget)) => shown(id, budget))
}

export mutation add(
  _: Staff,
  edit db: State,
  edit tx: Tx,
  terms: Terms,
  currency: Currency,
) -> Text {
  id = tx.new_id()
  db.budgets.insert(id, Budget { terms, currency })
  id
}

export mutation update(staff: Staff, edit db: State, id: Text, change: Edit<Terms>) -> Terms {
  claim if succeeds {
    (old db).budgets.row(id) is some(was) and db.budgets.row(id)?.terms == change.over(was.terms)
  }

  saved = access.open_budget(db, User.of_staff(staff), id)
  terms = change.over(saved.terms)
  db.budgets.put(id, Budget { ..saved, terms })
  terms
}

// This is for a budget that was opened by mistake.
export mutation delete(staff: Staff, edit db: State, seen: Seen<ShownBudget>) {
  id = seen.value.id
  seen.check_unchanged(shown(id, access.open_budget(db, User.of_staff(staff), id)))
  if db.ladders.count_under(id) > 0 {
    fail calls.invalid("A department has started a ladder in this budget, so it can't be deleted.")
  }

  db.budgets.remove(id)
  db.rankings.remove(id)
  db.lineups.remove(id)
  _ = db.scenarios.remove_range(:under(id))
}
