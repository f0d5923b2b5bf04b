import test_tabs { css }
import server/scenarios
import ./departments { DepartmentDetails, add_department }
import ./main { play }
import ./people { id_of }
import ./town { figures, ranked_town, steps_of, submit, write }

test "a director sees where each department stands, but no draft's figures"
    with scenarios, test_tabs {
  play(() => {
    town = ranked_town()
    [library, clerk, _] = ["Library", "Clerk", "Zoo"].map(name => LadderId {
      budget_id: town.budget_id,
      department_id: add_department(town.director, name, id_of(town.director, "ann")),
    }) else never

    submit(town.ann, library, steps_of([("Books", 70), ("Van", 5)]))
    write(town.ann, clerk, steps_of([("Records", 9)]))
    retired = DepartmentDetails { name: "Stables", head_id: none, is_retired: true }
    _ = town.director.send(Server.departments.add(retired))

    tab = town.director.open_tab("/budgets/{town.budget_id}/ladders")
    expect tab.texts(css("td")).chunks(6).map(row => row.join(" | ")) == [
      "Clerk | Draft | ann | – | – | –",
      "Library | Handed in | ann | $70 | $75 | –",
      "Parks | Accepted | ann | $300 | $570 | $550",
      "Roads | Accepted | bo | $400 | $580 | $400",
      "Zoo | Not started | ann | – | – | –",
    ]
    expect figures(tab) == ["1", "$770", "$1,225", "$1,000"]
    expect tab.is_visible("2 accepted, 2 still to come") and tab.texts(css("nav .badge")) == ["1"]

    tab.click("Library")
    tab.click("Accept")
    expect tab.count(css("nav .badge")) == 0
  })
}
