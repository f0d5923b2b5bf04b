// The other totals and rankings that directors try for a budget. Every export here takes `Staff`,
// so anyone else is refused before a scenario is looked for.
import calls { Edit, Seen }
import unicode
import server/backend { Staff, Tx, User }
import ../share/board { Basis, Board }
import ../share/funding { Total }
import ../share/plan_names { live_name, replaced_name }
import ./access
import ./budgets { ShownBudget }
import ./ranking
import ./state { Name, Plan, Scenario, ScenarioId, State, most_scenarios, replaced_id }

pub data ScenarioDetails { name: Name, total: Total }

pub data ShownScenario {
  id: ScenarioId,
  details: ScenarioDetails,
  turns: List<Text>,
  may_change: Bool,
}

pub data ScenarioPage { budget: ShownBudget, scenario: ShownScenario, board: Board }

pub fn shown(id: ScenarioId, saved: Scenario) -> ShownScenario {
  details = ScenarioDetails { name: saved.name, total: saved.plan.total }
  ShownScenario { id, details, turns: saved.plan.turns, may_change: id.scenario_id != replaced_id }
}

pub fn find(db: State, id: ScenarioId) -> Scenario {
  db.scenarios.get(id.key()) else fail calls.not_found("There's no such scenario.")
}

fn find_to_change(db: State, id: ScenarioId) -> Scenario {
  found = find(db, id)
  if id.scenario_id == replaced_id {
    fail calls.forbidden("“{replaced_name}” can't be changed, though a copy of it can.")
  }

  found
}

pub fn board_for(live: Board, plan: Plan) -> Board {
  Board { turns: plan.turns, lineup: plan.lineup, ladders: live.ladders, total: plan.total }
}

// Says that this is the saved scenario, with the saved steps of its budget's accepted ladders.
pub spec fn is_as_saved(board: Board, db: State, id: ScenarioId) -> Bool {
  db.scenarios.row(id.key()) is some(saved)
    and board.turns == saved.plan.turns
    and board.total == saved.plan.total
    and board.lineup == saved.plan.lineup
    and ranking.are_as_saved(board.ladders, db, id.budget_id)
}

// Says that nothing has changed but this one scenario.
spec fn only_changed(db: State, before: State, id: ScenarioId) -> Bool {
  identical(db, State { ..before, scenarios: db.scenarios })
    and db.scenarios.differs_only_at(before.scenarios, id.key())
}

export query one(staff: Staff, db: State, id: ScenarioId) -> ScenarioPage {
  claim if succeeds { is_as_saved(result.board, db, id) }

  (user, saved) = (User.of_staff(staff), find(db, id))
  ScenarioPage {
    budget: budgets.shown(id.budget_id, access.budget(db, user, id.budget_id)),
    scenario: shown(id, saved),
    board: board_for(ranking.board_of(db, user, id.budget_id), saved.plan),
  }
}

// Copies the scenario `source_id`, or live if that's none.
export mutation add(
  staff: Staff,
  edit db: State,
  edit tx: Tx,
  budget_id: Text,
  name: Name,
  source_id: Text?,
) -> ScenarioId {
  spec source = match source_id {
    some(scenario_id) => (old db).scenarios.row((budget_id, scenario_id))?.plan
    none => (old db).live_plan(budget_id)
  }

  claim if succeeds {
    db.scenarios.row(result.key()) is some(made) and made.name == name and made.plan == source
  }

  claim if succeeds {
    result.budget_id == budget_id
      and not (old db).scenarios.has(result.key())
      and only_changed(db, old db, result)
  }

  live = db.live_plan(budget_id) else fail calls.not_found("There's no such budget.")
  plan = match source_id {
    some(scenario_id) => find(db, ScenarioId { budget_id, scenario_id }).plan
    none => live
  }

  // No saved ranking fails this, but the rules are proved for any rows at all.
  ranking.check_rankable(db, User.of_staff(staff), budget_id, plan.turns)
  if db.scenario_count(budget_id) >= most_scenarios {
    fail calls.invalid("A budget can have ten scenarios at most. Delete one first.")
  }

  id = ScenarioId { budget_id, scenario_id: tx.new_id() }
  check_name(db, id, name)
  db.scenarios.insert(id.key(), Scenario { name, plan })
  id
}

export mutation update(
  _: Staff,
  edit db: State,
  id: ScenarioId,
  change: Edit<ScenarioDetails>,
) -> ScenarioDetails {
  claim if succeeds { only_changed(db, old db, id) }
  claim if succeeds {
    (old db).scenarios.row(id.key()) is some(was)
      and db.scenarios.row(id.key()) is some(now)
      and shown(id, now).details == change.over(shown(id, was).details)
      and now.plan.turns == was.plan.turns
  }

  // It's only given a reserved name if it had that already.
  claim if succeeds
      and (old db).scenarios.row(id.key()) is some(was)
      and db.scenarios.row(id.key()) is some(now) {
    key = unicode.name_key(now.name)
    key == unicode.name_key(was.name)
      or (key != unicode.name_key(live_name) and key != unicode.name_key(replaced_name))
  }

  saved = find_to_change(db, id)
  details = change.over(shown(id, saved).details)
  check_name(db, id, details.name)
  plan = Plan { ..saved.plan, total: details.total }
  db.scenarios.put(id.key(), Scenario { name: details.name, plan })
  details
}

// This is for a scenario what `ranking.arrange` is for live, but adopting doesn't stop it.
export mutation arrange(
  staff: Staff,
  edit db: State,
  id: ScenarioId,
  seen: Seen<Basis>,
  turns: List<Text>,
) {
  claim if succeeds { only_changed(db, old db, id) }
  claim if succeeds {
    (old db).scenarios.row(id.key()) is some(was)
      and db.scenario_ranking(id.key()) == turns
      and db.scenarios.row(id.key())?.plan.total == was.plan.total
      and seen.value.turns == was.plan.turns
      and seen.value.total == was.plan.total
      and ranking.has_current_ladders(seen.value, db, id.budget_id)
  }

  (user, saved) = (User.of_staff(staff), find_to_change(db, id))
  board = board_for(ranking.board_of(db, user, id.budget_id), saved.plan)
  ranking.check_move(db, user, id.budget_id, board, seen, turns)
  db.scenarios.put(id.key(), Scenario { ..saved, plan: Plan { ..saved.plan, turns } })
}

export mutation delete(_: Staff, edit db: State, seen: Seen<ShownScenario>) {
  claim if succeeds {
    not db.scenarios.has(seen.value.id.key()) and only_changed(db, old db, seen.value.id)
  }

  id = seen.value.id
  seen.check_unchanged(shown(id, find(db, id)))
  db.scenarios.remove(id.key())
}

fn check_name(db: State, id: ScenarioId, name: Str) {
  key = unicode.name_key(name)
  if key == unicode.name_key(replaced_name) {
    fail calls.invalid("That name is kept for what publishing replaces.", field: "name")
  }

  // An earlier release allowed this name, so a scenario that has it may keep it.
  is_own = db.scenarios.get(id.key()) is some(saved) and unicode.name_key(saved.name) == key
  if key == unicode.name_key(live_name) and not is_own {
    fail calls.invalid("That name is kept for the live ranking.", field: "name")
  }

  if db.scenarios.find(it => it.name, (id.budget_id, key)) is some((other, _))
      and other != id.key() {
    fail calls.invalid("This budget already has a scenario with that name.", field: "name")
  }
}
