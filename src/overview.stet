// Where every department stands in a budget, for directors.
import fields
import server/backend { Staff, User }
import ../share/steps { Step, cost }
import ./access
import ./budgets { ShownBudget }
import ./ladders
import ./ranking
import ./roles { is_director }
import ./state { LadderId, State, Status }

// A draft has no figures, and only an accepted ladder has `funded`.
pub data Standing {
  id: LadderId,
  department: Text,
  color: Int,
  head_name: Text?,
  status: Status?,
  minimum: Int?,
  asked: Int?,
  funded: Int?,
}

pub Standing is fields.Fields

// Says that this asks for just what's saved, unless that's a draft. It doesn't matter who is
// looking.
spec fn Standing.is_as_saved(self, db: State, budget_id: Str) -> Bool {
  match db.saved_ladder(budget_id, @id.department_id) {
    some(saved) if saved.status != :draft =>
      @minimum == Int(saved.steps[0].amount) and @asked == saved.steps.sum(step => Int(step.amount))
    else => @minimum is none and @asked is none and @funded is none
  }
}

pub data Overview { budget: ShownBudget, standings: List<Standing> }

export query one(staff: Staff, db: State, budget_id: Text) -> Overview {
  user = User.of_staff(staff)
  Overview {
    budget: budgets.shown(budget_id, access.budget(db, user, budget_id)),
    standings: standings(db, user, budget_id),
  }
}

pub fn standings(db: State, user: User, budget_id: Str) -> List<Standing> {
  claim if succeeds and is_director(user.role) {
    every standing in result { standing.is_as_saved(db, budget_id) }
  }

  claim every id: Text {
    if succeeds and db.departments.has(id) and db.ladders.has((budget_id, id)) {
      any standing in result { standing.id.department_id == id }
    }
  }

  funded_lines = ranking.board_of(db, user, budget_id).lines().filter(line => line.is_funded)
  var found = List<Standing>()
  for (department_id, _) in db.departments.all_by(it => it.name).to_list() {
    ladder = ladders.shown(db, user, LadderId { budget_id, department_id })
    if not ladder.takes_part { continue }
    found.push(
      Standing(ladder, funded_lines.count(line => line.rung.department_id == department_id))
    )
  }

  found
}

fn Standing.new(ladder: ladders.ShownLadder, funded_count: Size) -> Standing {
  // A director who heads a department is shown its draft, which the others can't count.
  steps: List<Step> = if ladder.status == :draft { [] } else { ladder.steps }
  Standing {
    id: ladder.id,
    department: ladder.department,
    color: ladder.color,
    head_name: ladder.head_name,
    status: ladder.status,
    minimum: steps.first().map(step => Int(step.amount)),
    asked: if steps.is_empty() { none } else { cost(steps) },
    funded: if ladder.status == :accepted { cost(steps[..funded_count]) } else { none },
  }
}
