import server/scenarios { kill, start }
import ./budgets { add_budget }
import ./departments { add_department }
import ./main { play }
import ./people { id_of }
import ./scenario { city_with_cut, copy_of, rank_in, type_total }
import ./state { LadderId }
import ./town { Town, reject, submit }

with scenarios

pub fn compare(town: Town) -> Comparison {
  town.director.send(Server.comparison.one(town.budget_id))
}

pub fn scenario_names(town: Town) -> List<Text> {
  compare(town).scenarios.map(it => Text(it.scenario.details.name))
}

fn described(steps: [ShiftedStep]) -> List<Text> {
  steps.map(step => "{step.department} {step.rung.level} {step.title} {step.amount}")
}

test "each department's funding is compared, before and after a restart" {
  play(() => {
    (city, cut) = city_with_cut()
    type_total(city.town, copy_of(city.town, cut, "Deep cut"), 899)
    kill()
    start([])
    Comparison { departments, live, scenarios: compared, .. } = compare(city.town)
    [first, deep] = compared else never
    expect departments.map(it => copy it.name) == ["Library", "Parks", "Roads"]
    expect live == Funding { total: 1_000, funded: 1_000, by_department: [200, 400, 400] }
    expect first.funding == Funding { total: 950, funded: 950, by_department: [250, 300, 400] }
    expect described(first.shift.gains) == ["Library 1 Saturdays 50"]
    expect described(first.shift.losses) == ["Parks 1 Pool 100"]
    expect deep.funding == Funding { total: 899, funded: 700, by_department: [0, 300, 400] }
    expect deep.shift.gains.is_empty()
    expect described(deep.shift.losses) == ["Library 0 Weekdays 200", "Parks 1 Pool 100"]
  })
}

test "a step that isn't ranked counts as unfunded, on either side" {
  play(() => {
    (city, cut) = city_with_cut()
    city.rank("pl")
    rank_in(city, cut, "rl")
    shift = copy compare(city.town).scenarios[0].shift
    expect described(shift.gains) == ["Roads 0 Potholes 400"]
    expect described(shift.losses) == ["Parks 0 Mowing 300"]
  })
}

test "only accepted ladders are compared, and only this budget's scenarios, by name" {
  play(() => {
    (city, _) = city_with_cut()
    Town { director, budget_id, ann, .. } = city.town
    department_id = add_department(director, "Museum", id_of(director, "ann"))
    submit(ann, LadderId { budget_id, department_id }, city.parks.steps)
    reject(director, city.roads.id)
    _ = copy_of(Town { ..city.town, budget_id: add_budget(director, "2029", 7) }, none, "Next")
    _ = copy_of(city.town, none, "Zero")
    _ = copy_of(city.town, none, "as is")
    expect compare(city.town).departments.map(it => copy it.name) == ["Library", "Parks"]
    expect scenario_names(city.town) == ["as is", "Cut", "Zero"]
  })
}
