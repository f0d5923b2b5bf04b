// The other totals and rankings that directors try for a budget. Every export here takes `Staff`,
// so anyone else is refused before a scenario is looked for.
import calls { Edit, Seen }
import unicode
import server/backend { Staff, Tx, User }
import ../share/board { Basis, Board }
import ../share/funding { Total }
import ./access
import ./budgets { ShownBudget }
import ./ranking
import ./state {
  Name, Plan, Scenario, ScenarioId, State, most_scenarios, replaced_id, replaced_name,
}

pub data ScenarioDetails { name: Name, total: Total }

pub data ShownScenario {
  id: ScenarioId,
  details: ScenarioDetails,
  turns: List<Text>,
  may_change: Bool,
}

pub data ScenarioPage { budget: ShownBudget, scenario: ShownScenario, board: Board }

pub fn shown(id: ScenarioId, saved: Scenario) -> ShownScenario {
  details = ScenarioDetails { name: saved.name, total: saved.plan.total }
  ShownScenario { id, details, turns: saved.plan.turns, may_change: id.scenario_id != replaced_id }
}

pub fn find(db: State, id: ScenarioId) -> Scenario {
  db.scenarios.get(id.key()) else fail calls.not_found("There's no such scenario.")
}

fn find_to_change(db: State, id: ScenarioId) -> Scenario {
  found = find(db, id)
  if id.scenario_id == replaced_id {
    fail calls.forbidden("“{replaced_name}” can't be changed, though a copy of it can.")
  }

  found
}

pub fn board_for(live: Board, plan: Plan) -> Board {
  Board { turns: plan.turns, lineup: plan.lineup, ladders: live.ladders, total: plan.total }
}

export query one(staff: Staff, db: State, id: ScenarioId) -> ScenarioPage {
  (user, saved) = (User.of_staff(staff), find(db, id))
  ScenarioPage {
    budget: budgets.shown(id.budget_id, access.budget(db, user, id.budget_id)),
    scenario: shown(id, saved),
    board: board_for(ranking.board_of(db, user, id.budget_id), saved.plan),
  }
}

// Copies the scenario `source_id`, or live if that's none.
export mutation add(
  staff: Staff,
  edit db: State,
  edit tx: Tx,
  budget_id: Text,
  name: Name,
  source_id: Text?,
) -> ScenarioId {
  live = db.live_plan(budget_id) else fail calls.not_found("There's no such budget.")
  plan = match source_id {
    some(scenario_id) => find(db, ScenarioId { budget_id, scenario_id }).plan
    none => live
  }

  ranking.check_rankable(db, User.of_staff(staff), budget_id, plan.turns)
  if db.scenario_count(budget_id) >= most_scenarios {
    fail calls.invalid("A budget can have ten scenarios at most. Delete one first.")
  }

  id = ScenarioId { budget_id, scenario_id: tx.new_id() }
  check_name(db, id, name)
  db.scenarios.insert(id.key(), Scenario { name, plan })
  id
}

export mutation update(
  _: Staff,
  edit db: State,
  id: ScenarioId,
  change: Edit<ScenarioDetails>,
) -> ScenarioDetails {
  saved = find_to_change(db, id)
  details = change.over(shown(id, saved).details)
  check_name(db, id, details.name)
  plan = Plan { ..saved.plan, total: details.total }
  db.scenarios.put(id.key(), Scenario { name: details.name, plan })
  details
}

// This is for a scenario what `ranking.arrange` is for live.
export mutation arrange(
  staff: Staff,
  edit db: State,
  id: ScenarioId,
  seen: Seen<Basis>,
  turns: List<Text>,
) {
  (user, saved) = (User.of_staff(staff), find_to_change(db, id))
  board = board_for(ranking.board_of(db, user, id.budget_id), saved.plan)
  seen.check_unchanged(board.basis(), message: ranking.stale_move)
  ranking.check_rankable(db, user, id.budget_id, turns)
  db.scenarios.put(id.key(), Scenario { ..saved, plan: Plan { ..saved.plan, turns } })
}

export mutation delete(_: Staff, edit db: State, seen: Seen<ShownScenario>) {
  id = seen.value.id
  seen.check_unchanged(shown(id, find(db, id)))
  db.scenarios.remove(id.key())
}

fn check_name(db: State, id: ScenarioId, name: Str) {
  if unicode.name_key(name) == unicode.name_key(replaced_name) {
    fail calls.invalid("That name is kept for what publishing replaces.", field: "name")
  }

  if db.scenarios.find(it => it.name, (id.budget_id, unicode.name_key(name))) is some((other, _))
      and other != id.key() {
    fail calls.invalid("This budget already has a scenario with that name.", field: "name")
  }
}
