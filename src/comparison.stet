// What live and each scenario would fund, side by side.
import server/backend { Staff, User }
import ../share/board { Board, Line }
import ../share/turns { Rung }
import ./access
import ./budgets { ShownBudget }
import ./ranking
import ./scenario { ShownScenario, board_for }
import ./state { ScenarioId, State }

pub data ComparedDepartment { id: Text, name: Text, color: Int }

// `by_department` is in the order of the comparison's departments.
pub data Funding { total: Int, funded: Int, by_department: List<Int> }

pub data ShiftedStep { rung: Rung, department: Text, color: Int, title: Text, amount: Int }

// The steps that only a scenario funds, and those that only live does.
pub data Shift { gains: List<ShiftedStep>, losses: List<ShiftedStep> }

pub data ComparedScenario { scenario: ShownScenario, funding: Funding, shift: Shift }

// The departments and the scenarios are each in the order of their names.
pub data Comparison {
  budget: ShownBudget,
  departments: List<ComparedDepartment>,
  live: Funding,
  scenarios: List<ComparedScenario>,
}

export query one(staff: Staff, db: State, budget_id: Text) -> Comparison {
  user = User.of_staff(staff)
  live = ranking.board_of(db, user, budget_id)
  live_lines = live.lines()
  var scenarios = List<ComparedScenario>()
  for ((_, scenario_id), saved) in db.scenarios.all_by(it => it.name).under(budget_id).to_list() {
    board = board_for(live, saved.plan)
    lines = board.lines()
    scenarios.push(ComparedScenario {
      scenario: scenario.shown(ScenarioId { budget_id, scenario_id }, saved),
      funding: funding_of(board, lines),
      shift: shift_between(live_lines, lines),
    })
  }

  Comparison {
    budget: budgets.shown(budget_id, access.budget(db, user, budget_id)),
    departments: live.ladders.map(ladder => ComparedDepartment {
      id: ladder.department_id,
      name: ladder.department,
      color: ladder.color,
    }),
    live: funding_of(live, live_lines),
    scenarios,
  }
}

fn funding_of(board: Board, lines: [Line]) -> Funding {
  by_department = board.ladders.map(ladder => lines.sum(line => {
    is_counted = line.is_funded and line.rung.department_id == ladder.department_id
    if is_counted { Int(line.step.amount) } else { 0 }
  }))

  Funding { total: board.total, funded: by_department.sum(), by_department }
}

spec fn funds(lines: [Line], rung: Rung) -> Bool {
  any line in lines { line.rung == rung and line.is_funded }
}

pub fn shift_between(live: [Line], other: [Line]) -> Shift {
  claim every rung: Rung {
    result.gains.any(step => step.rung == rung) == (funds(other, rung) and not funds(live, rung))
  }

  claim every rung: Rung {
    result.losses.any(step => step.rung == rung) == (funds(live, rung) and not funds(other, rung))
  }

  Shift { gains: funded_only_in(other, live), losses: funded_only_in(live, other) }
}

// A step that `others` doesn't have isn't ranked there, so it counts as unfunded.
fn funded_only_in(lines: [Line], others: [Line]) -> List<ShiftedStep> {
  also_funded = Set.of(others.filter(line => line.is_funded).map(line => copy line.rung))
  lines.filter(line => line.is_funded and not also_funded.has(line.rung)).map(ShiftedStep.new)
}

fn ShiftedStep.new(line: Line) -> ShiftedStep {
  Line { rung, department, color, step, .. } = line
  ShiftedStep { rung, department, color, title: step.title, amount: step.amount }
}
