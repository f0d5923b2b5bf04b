import test_tabs { css }
import server/scenarios
import ./departments { DepartmentDetails }
import ./main { play }
import ./helpers/accounts { id_of, invited }
import ./helpers/city { stranded_city }
import ./helpers/pages { figures }
import ./helpers/town { add_department, address_of, ranked_town, steps_of, submit, write }

test "a director sees where each department stands, but no draft's figures"
    with scenarios, test_tabs {
  play(() => {
    town = ranked_town()
    [library, clerk, _] = ["Library", "Clerk", "Zoo"].map(name => LadderId {
      budget_id: town.budget_id,
      department_id: add_department(town.director, name, id_of(town.director, "ann")),
    }) else never

    submit(town.ann, library, steps_of([("Books", 70), ("Van", 5)]))
    write(town.ann, clerk, steps_of([("Records", 9)]))
    retired = DepartmentDetails { name: "Stables", head_id: none, is_retired: true }
    _ = town.director.send(Server.departments.add(retired))

    tab = town.director.open_tab("/budgets/{town.budget_id}/ladders")
    expect tab.texts(css("td")).chunks(6).map(row => row.join(" | ")) == [
      "Clerk | Draft | ann | – | – | –",
      "Library | Handed in | ann | $70 | $75 | –",
      "Parks | Accepted | ann | $300 | $570 | $550",
      "Roads | Accepted | bo | $400 | $580 | $400",
      "Zoo | Not started | ann | – | – | –",
    ]
    expect figures(tab) == ["1", "$770", "$1,225", "$1,000"]
    expect tab.is_visible("2 accepted, 2 still to come") and tab.texts(css("nav .badge")) == ["1"]

    tab.click("Library")
    tab.click("Accept")
    expect tab.count(css("nav .badge")) == 0
  })
}

test "a director's own draft has no figures either, until she hands it in"
    with scenarios, test_tabs {
  set_time_limit(2m)
  play(() => {
    (town, (eve, eve_id)) = (stranded_city().town, invited("eve", :director))
    finance = LadderId {
      budget_id: town.budget_id,
      department_id: add_department(town.director, "Finance", eve_id),
    }

    steps = steps_of([("Payroll", 500), ("Audit", 70)])
    write(eve, finance, steps)
    tabs = [town.director, eve].map(it => it.open_tab("/budgets/{town.budget_id}/ladders"))
    for tab in tabs {
      expect figures(tab) == ["0", "$900", "$1,360", "$1,060"]
      expect tab.texts(css("td"))[..6].join(" | ") == "Finance | Draft | eve | – | – | –"
    }

    own_page = eve.open_tab(address_of(finance))
    for shown in ["Payroll", "$500", "Audit", "$570"] { expect own_page.screen().contains(shown) }

    submit(eve, finance, steps)
    for tab in tabs {
      tab.reload()
      expect figures(tab) == ["1", "$1,400", "$1,930", "$1,060"]
    }
  })
}
