// The words that claims and rules are written in. Some look like the code that they check, and are
// kept apart from it so that one slip can't change both.
part of state

// The ladder that's saved, whoever may see it. Only a claim can call this.
pub spec fn State.saved_ladder(self, budget_id: Str, department_id: Str) -> Ladder? {
  stored = try @ladders.row((budget_id, department_id))
  copy try stored.read(private_rows.read_as(stored.owner))
}

// Says that a ladder has been given this status, and that `before` had the revision that was seen.
pub spec fn State.gave_status(
  self,
  before: State,
  id: LadderId,
  seen: Int,
  status: Status,
) -> Bool {
  before.saved_ladder(id.budget_id, id.department_id) is some(was)
    and @saved_ladder(id.budget_id, id.department_id) is some(now)
    and was.revision == seen
    and now.steps == was.steps
    and now.status == status
}

// The step that a place stands for: the first of its ladder that no earlier turn has taken.
pub spec fn State.ranked_step(self, budget_id: Str, place: Int) -> Step? {
  ranking = @ranking(budget_id)
  id = try ranking.get(place)
  (try @saved_ladder(budget_id, id)).steps.get(ranking[..place].count(it => it == id))
}

pub spec fn State.ranked_amounts(self, budget_id: Str) -> [Int] {
  range_list(0, @ranking(budget_id).size)
    .map(place => @ranked_step(budget_id, place)?.amount else 0)
}

// Says that this is `was` with just one ladder taken out, and its places kept as they are for live.
pub fn Scenario.has_lost(self, was: Scenario, department_id: Str) -> Bool {
  not @plan.turns.has(department_id)
    and @name == was.name
    and @plan.total == was.plan.total
    and @plan.turns == turns.without(was.plan.turns, department_id)
    and @plan.lineup == was.plan.lineup.fitted_to(was.plan.turns).after_leaving(department_id)
}
