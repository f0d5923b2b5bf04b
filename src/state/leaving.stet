// Saving a ladder, and how that makes it leave each ranking.
part of state

// Every change to a ladder takes its steps out of the ranking, and out of each scenario's. Their
// lineups keep the places.
pub fn State.put_ladder(edit self, id: LadderId, take ladder: Ladder) {
  claim @saved_ladder(id.budget_id, id.department_id) == ladder
  claim @ladders.differs_only_at(old @ladders, id.key())

  // None of this budget's scenarios has the ladder now, and no scenario gains a step.
  claim every key: (Text, Text) {
    key.0 != id.budget_id or ranked_count(@scenario_ranking(key), id.department_id) == 0
  }

  claim every key: (Text, Text) {
    every other: Text {
      ranked_count(@scenario_ranking(key), other)
        <= ranked_count((old self).scenario_ranking(key), other)
    }
  }

  ranking = @ranking(id.budget_id)
  if ranking.has(id.department_id) {
    lineup = @lineup(id.budget_id).fitted_to(ranking)
    @lineups.put(id.budget_id, lineup.after_leaving(id.department_id))
    @rankings.put(id.budget_id, turns.without(ranking, id.department_id))
  }

  leave_scenarios(edit @scenarios, id)
  @ladders.put(id.key(), Private(id.department_id, ladder))
}

fn leave_scenarios(edit scenarios: Scenarios, id: LadderId) {
  claim every key: (Text, Text) {
    match ((old scenarios).row(key), scenarios.row(key)) {
      (some(was), some(now)) if key.0 == id.budget_id and was.plan.turns.has(id.department_id) =>
        now.has_lost(was, id.department_id)
      (was, now) => identical(now, was)
    }
  }

  keys = scenarios.all().under(id.budget_id).keys()
  for done, key in keys {
    invariant every other: (Text, Text) {
      match ((old scenarios).row(other), scenarios.row(other)) {
        (some(was), some(now))
          if keys[..done].has(other) and was.plan.turns.has(id.department_id) =>
            now.has_lost(was, id.department_id)
        (was, now) => identical(now, was)
      }
    }

    scenario = scenarios.get(key) else never
    if scenario.plan.turns.has(id.department_id) {
      scenarios.put(key, scenario.after_leaving(id.department_id))
    }
  }
}

pub fn Scenario.after_leaving(self, department_id: Str) -> Scenario {
  claim result.has_lost(self, department_id)

  plan = Plan {
    total: @plan.total,
    turns: turns.without(@plan.turns, department_id),
    lineup: @plan.lineup.fitted_to(@plan.turns).after_leaving(department_id),
  }

  Scenario { ..self, plan }
}
