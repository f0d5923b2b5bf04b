// The calls that a director makes about scenarios.
import calls { Edit, Seen }
import ../comparison { Comparison }
import ../publishing { Proposal }
import ../scenario { ScenarioDetails, ShownScenario }
import ../state { Name, ScenarioId, replaced_id }
import ./town { Town }

pub fn copy_of(town: Town, source: ScenarioId?, name: Name) -> ScenarioId {
  town.director.send(Server.scenario.add(town.budget_id, name, source?.scenario_id))
}

pub fn look_in(town: Town, id: ScenarioId) -> ShownScenario {
  town.director.send(Server.scenario.one(id)).scenario
}

pub fn change_scenario(town: Town, id: ScenarioId, make_edit: fn(edit ScenarioDetails)) {
  was = look_in(town, id).details
  var now = copy was
  make_edit(edit now)
  _ = town.director.send(Server.scenario.update(id, Edit.of(was, now)))
}

pub fn compare(town: Town) -> Comparison {
  town.director.send(Server.comparison.one(town.budget_id))
}

pub fn scenario_names(town: Town) -> List<Text> {
  compare(town).scenarios.map(it => Text(it.scenario.details.name))
}

pub fn proposed(town: Town, id: ScenarioId) -> Seen<Proposal> {
  Seen.of(town.director.send(Server.publishing.preview(id)).proposal)
}

pub fn make_live(town: Town, id: ScenarioId) {
  town.director.send(Server.publishing.publish(proposed(town, id)))
}

pub fn replaced_in(town: Town) -> ScenarioId {
  ScenarioId { budget_id: town.budget_id, scenario_id: replaced_id }
}
