// A budget is one round of requests, usually a year's.
import calls { Edit }
import fields
import server/backend { Staff, Tx, User }
import ./access
import ./state { Budget, Currency, State, Terms }

pub data ShownBudget { key id: Text, terms: Terms, currency: Currency }

pub ShownBudget is fields.Fields

pub fn shown(id: Str, saved: Budget) -> ShownBudget {
  ShownBudget { id, terms: saved.terms, currency: saved.currency }
}

export query list(user: User, db: State) -> List<ShownBudget> {
  access.budgets(db, user).map(((id, budget)) => shown(id, budget))
}

export mutation add(
  _: Staff,
  edit db: State,
  edit tx: Tx,
  terms: Terms,
  currency: Currency,
) -> Text {
  id = tx.new_id()
  db.budgets.insert(id, Budget { terms, currency })
  id
}

export mutation update(_: Staff, edit db: State, id: Text, change: Edit<Terms>) -> Terms {
  saved = db.budgets.get(id) else fail calls.not_found("There's no such budget.")
  terms = change.over(saved.terms)
  db.budgets.put(id, Budget { ..saved, terms })
  terms
}
