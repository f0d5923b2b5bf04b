// The addresses that several screens link to.
import ../../src/account { Me }
import ../../src/state { LadderId, ScenarioId }

pub fn ranking(budget_id: Str) -> Href { "/budgets/{budget_id}/ranking" }
pub fn overview(budget_id: Str) -> Href { "/budgets/{budget_id}/ladders" }
pub fn ladder(id: LadderId) -> Href { "/budgets/{id.budget_id}/ladders/{id.department_id}" }
pub fn editor(id: LadderId) -> Href { "/budgets/{id.budget_id}/ladders/{id.department_id}/edit" }
pub fn scenarios(budget_id: Str) -> Href { "/budgets/{budget_id}/scenarios" }
pub fn scenario(id: ScenarioId) -> Href { "/budgets/{id.budget_id}/scenarios/{id.scenario_id}" }

// Where this person's work on a budget begins.
pub fn start(me: Me, budget_id: Str) -> Href {
  if me.is_director { return ranking(budget_id) }
  own = me.departments.first() else return "/budgets"
  ladder(LadderId { budget_id, department_id: own.id })
}
