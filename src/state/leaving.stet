// Saving a ladder, and how that makes it leave each ranking.
part of state

// A ladder leaves live and each scenario in this one way. The lineup keeps its places.
fn Plan.after_leaving(self, department_id: Str) -> Plan {
  Plan {
    total: @total,
    turns: turns.without(@turns, department_id),
    lineup: @lineup.fitted_to(@turns).after_leaving(department_id),
  }
}

fn Scenario.after_leaving(self, department_id: Str) -> Scenario {
  claim result.has_lost(self, department_id)

  Scenario { ..self, plan: @plan.after_leaving(department_id) }
}

// Every change to a ladder takes its steps out of the ranking, and out of each scenario's.
pub fn State.put_ladder(edit self, id: LadderId, take ladder: Ladder) {
  claim @saved_ladder(id.budget_id, id.department_id) == ladder
  claim @ladders.differs_only_at(old @ladders, id.key())

  // None of this budget's scenarios has the ladder now, and no scenario gains a step.
  claim every key: (Text, Text) {
    key.0 != id.budget_id or ranked_count(@scenario_ranking(key), id.department_id) == 0
  }

  claim every key: (Text, Text) {
    every other: Text {
      ranked_count(@scenario_ranking(key), other)
        <= ranked_count((old self).scenario_ranking(key), other)
    }
  }

  @leave_live(id)
  leave_scenarios(edit @scenarios, id)
  @ladders.put(id.key(), Private(id.department_id, ladder))
}

// Live's plan is saved in three tables. Its total is in the budget, which a head can't write.
fn State.leave_live(edit self, id: LadderId) {
  if not @ranking(id.budget_id).has(id.department_id) { return }
  live = @live_plan(id.budget_id) else panic("a ranking has a budget")
  left = live.after_leaving(id.department_id)
  @lineups.put(id.budget_id, left.lineup)
  @rankings.put(id.budget_id, left.turns)
}

fn leave_scenarios(edit scenarios: Scenarios, id: LadderId) {
  claim every key: (Text, Text) {
    match ((old scenarios).row(key), scenarios.row(key)) {
      (some(was), some(now)) if key.0 == id.budget_id and was.plan.turns.has(id.department_id) =>
        now.has_lost(was, id.department_id)
      (was, now) => identical(now, was)
    }
  }

  keys = scenarios.all().under(id.budget_id).keys()
  for done, key in keys {
    invariant every other: (Text, Text) {
      match ((old scenarios).row(other), scenarios.row(other)) {
        (some(was), some(now))
          if keys[..done].has(other) and was.plan.turns.has(id.department_id) =>
            now.has_lost(was, id.department_id)
        (was, now) => identical(now, was)
      }
    }

    scenario = scenarios.get(key) else never
    if scenario.plan.turns.has(id.department_id) {
      scenarios.put(key, scenario.after_leaving(id.department_id))
    }
  }
}
