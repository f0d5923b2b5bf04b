import calls { Seen }
import test_tabs { BrowserTab, css }
import server/scenarios { becomes_true, kill, start }
import ./main { play }
import ./scenario
import ./state { LadderId }
import ./helpers/accounts { id_of }
import ./helpers/city { city_with_cut }
import ./helpers/pages { shift_in }
import ./helpers/plans { change_scenario, compare, copy_of, look_in, scenario_names }
import ./helpers/town { Town, add_budget, add_department, new_town, reject, submit }

with scenarios

fn described(steps: [ShiftedStep]) -> List<Text> {
  steps.map(step => "{step.department} {step.rung.level} {step.title} {step.amount}")
}

test "each department's funding is compared, before and after a restart" {
  play(() => {
    (city, cut) = city_with_cut()
    city.town.set_total(899, plan: copy_of(city.town, cut, "Deep cut"))
    kill()
    start([])
    Comparison { departments, live, scenarios: compared, .. } = compare(city.town)
    [first, deep] = compared else never
    expect departments.map(it => copy it.name) == ["Library", "Parks", "Roads"]
    expect live == Funding { total: 1_000, funded: 1_000, by_department: [200, 400, 400] }
    expect first.funding == Funding { total: 950, funded: 950, by_department: [250, 300, 400] }
    expect described(first.shift.gains) == ["Library 1 Saturdays 50"]
    expect described(first.shift.losses) == ["Parks 1 Pool 100"]
    expect deep.funding == Funding { total: 899, funded: 700, by_department: [0, 300, 400] }
    expect deep.shift.gains.is_empty()
    expect described(deep.shift.losses) == ["Library 0 Weekdays 200", "Parks 1 Pool 100"]
  })
}

test "a step that isn't ranked counts as unfunded, on either side" {
  play(() => {
    (city, cut) = city_with_cut()
    city.town.rank("pl")
    city.town.rank("rl", plan: cut)
    shift = copy compare(city.town).scenarios[0].shift
    expect described(shift.gains) == ["Roads 0 Potholes 400"]
    expect described(shift.losses) == ["Parks 0 Mowing 300"]
  })
}

test "only accepted ladders are compared, and only this budget's scenarios, by name" {
  play(() => {
    (city, _) = city_with_cut()
    Town { director, budget_id, ann, .. } = city.town
    department_id = add_department(director, "Museum", id_of(director, "ann"))
    submit(ann, LadderId { budget_id, department_id }, city.parks.steps)
    reject(director, city.roads.id)
    _ = copy_of(Town { ..city.town, budget_id: add_budget(director, "2029", 7) }, none, "Next")
    _ = copy_of(city.town, none, "Zero")
    _ = copy_of(city.town, none, "as is")
    expect compare(city.town).departments.map(it => copy it.name) == ["Library", "Parks"]
    expect scenario_names(city.town) == ["as is", "Cut", "Zero"]
  })
}

// ## Through the page

fn open_comparison(town: Town) -> BrowserTab {
  town.director.open_tab("/budgets/{town.budget_id}/scenarios")
}

// The table's rows, with a | between cells.
fn table_in(tab: BrowserTab) -> List<Text> {
  width = tab.count(css(".comparison th"))
  tab.texts(css(".comparison :is(th, td)")).chunks(width).map(cells => cells.join(" | "))
}

test "the page and its spreadsheet have live and each scenario, with the differences"
    with test_tabs {
  play(() => {
    (city, cut) = city_with_cut()
    town = city.town.run_by_eve()
    town.set_total(899, plan: copy_of(town, cut, "Deep cut"))
    tab = open_comparison(town)
    expect table_in(tab) == [
      "Department | Live | Cut | Deep cut",
      "Library | $200 | $250 +$50 | $0 −$200",
      "Parks | $400 | $300 −$100 | $300 −$100",
      "Roads | $400 | $400 | $400",
      "Total available | $1,000 | $950 −$50 | $899 −$101",
      "Funded | $1,000 | $950 −$50 | $700 −$300",
      "Left over | $0 | $0 | $199 +$199",
    ]

    expect shift_in(tab, ".scenario:first-of-type")
      == (["Saturdays, Library, $50"], ["Pool, Parks, $100"])
    expect shift_in(tab, ".scenario:last-of-type")
      == ([], ["Weekdays Minimum, Library, $200", "Pool, Parks, $100"])

    // The writer puts a row in quotes if it has a minus sign.
    tab.click("Download")
    expect tab.downloads()[0].text().replace("\u{feff}", "").lines() == [
      "Department,Live (USD),Cut (USD),Cut: difference from live,Deep cut (USD),Deep cut: difference from live",
      `"Library","200","250","50","0","-200"`,
      `"Parks","400","300","-100","300","-100"`,
      "Roads,400,400,0,400,0",
      `"Total available","1000","950","-50","899","-101"`,
      `"Funded","1000","950","-50","700","-300"`,
      "Left over,0,0,0,199,199",
    ]
  })
}

test "the table follows scenarios as they come, are renamed and go" with test_tabs {
  play(() => {
    town = new_town()
    tab = open_comparison(town)
    expect table_in(tab)
      == ["Department | Live", "Total available | $1,000", "Funded | $0", "Left over | $1,000"]

    (first, second) = (copy_of(town, none, "A"), copy_of(town, none, "Department"))
    town.set_total(5, plan: first)
    change_scenario(town, first, it => { it.name = "Z" })
    expected: List<Text> = [
      "Department | Live | Department | Z",
      "Total available | $1,000 | $1,000 | $5 −$995",
    ]
    expect becomes_true(10s, () => table_in(tab)[..2] == expected)

    town.director.send(Server.scenario.delete(Seen.of(look_in(town, second))))
    expect becomes_true(10s, () => table_in(tab)[1] == "Total available | $1,000 | $5 −$995")
  })
}
