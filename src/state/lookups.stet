// Small questions about the saved data, which the rules and the code both ask.
part of state

pub fn State.is_head(self, user_id: Str, department_id: Str) -> Bool {
  // The rules and the code both call this, so only this claim would notice a mistake in it.
  claim result
    == (@departments.row(department_id) is some(department)
      and department.head_id is some(head_id)
      and head_id == user_id)

  @departments.get(department_id)?.head_id == user_id
}

pub fn State.is_adopted(self, budget_id: Str) -> Bool {
  claim result == (@budgets.row(budget_id) is some(budget) and budget.adopted_at is not none)

  @budgets.get(budget_id)?.adopted_at is not none
}

pub fn State.ranking(self, budget_id: Str) -> List<Text> {
  claim if @rankings.row(budget_id) is some(saved) { result == saved } else { result.is_empty() }

  @rankings.get(budget_id) else []
}

// Rearranging the ranking leaves this as it was, so undoing a change loses no ladder's places.
pub fn State.lineup(self, budget_id: Str) -> Lineup {
  claim if @lineups.row(budget_id) is some(saved) { result == saved } else { result.out.is_empty() }

  @lineups.get(budget_id) else Lineup { turns: @ranking(budget_id) }
}

pub fn State.live_plan(self, budget_id: Str) -> Plan? {
  // The rules and the code both call this, so only these claims would notice a mistake in it.
  claim result?.total == @budgets.row(budget_id)?.terms.total
  claim if result is some(live) {
    live.turns == @ranking(budget_id) and live.lineup == @lineup(budget_id)
  }

  total = (try @budgets.get(budget_id)).terms.total
  Plan { total, turns: @ranking(budget_id), lineup: @lineup(budget_id) }
}

pub fn State.scenario_ranking(self, key: (Text, Text)) -> List<Text> {
  claim if @scenarios.row(key) is some(saved) {
    result == saved.plan.turns
  } else {
    result.is_empty()
  }

  @scenarios.get(key)?.plan.turns else []
}

// "Before publishing" doesn't count.
pub fn State.scenario_count(self, budget_id: Str) -> Int {
  @scenarios.count_under(budget_id) - if @scenarios.has((budget_id, replaced_id)) { 1 } else { 0 }
}
