import test_tabs { css }
import server/scenarios { anonymous }
import ./main { play }
import ./state { Name }
import ./helpers/accounts { invited, signed_in }
import ./helpers/town { add_budget, add_department, new_town, parks_steps, write }

with scenarios

test "a director opens a budget, and changes its total" with test_tabs {
  play(() => {
    tab = signed_in("director").open_tab("/budgets")
    tab.click("Open a budget")
    tab.type("Name", "2028")
    tab.type("Total available", "-5")
    tab.type("Ladders due (optional)", "2027-03-15")
    tab.click("Open it")
    expect tab.is_visible("Enter a whole amount from 0 to a trillion.")
    tab.type("Total available", "1,250,000")
    tab.click("Open it")
    expect tab.texts(css("td"))[..4] == ["2028", "Open", "Mar 15, 2027", "$1,250,000"]

    tab.click("Edit 2028")
    tab.type("Total available (USD)", "900")
    tab.click("Save")
    expect tab.is_visible("$900")
  })
}

test "a total that's edited on an old screen doesn't overwrite a newer one" {
  play(() => {
    director = signed_in("director")
    (id, seen) = (add_budget(director, "2028", 100), Terms { name: "2028", total: 100 })
    _ = director.send(Server.budgets.update(id, Edit.of(seen, Terms { ..seen, total: 200 })))
    expect director.send(Server.budgets.update(id, Edit.of(seen, Terms {
      ..seen,
      total: 300,
    }))) fails e and e.code == "changed_elsewhere"

    expect director.send(Server.budgets.list())[0].terms.total == 200
  })
}

test "budgets are listed newest first, and only for directors and heads" {
  play(() => {
    (director, (ann, ann_id)) = (signed_in("director"), invited("ann"))
    for name in ["2028", "2029"] { _ = add_budget(director, name, 100) }
    expect anonymous().send(Server.budgets.list()) fails e and e.kind is :signed_out
    expect ann.send(Server.budgets.list()).is_empty()
    _ = add_department(director, "Parks", ann_id)
    expect ann.send(Server.budgets.list()).map(it => it.terms.name) == ["2029", "2028"]
    expect add_budget(ann, "Mine", 100) fails e and e.kind is :forbidden
  })
}

test "a budget can only be deleted until someone starts a ladder in it" with test_tabs {
  play(() => {
    town = new_town()
    write(town.ann, town.parks, parks_steps())
    _ = add_budget(town.director, "Oops", 1)
    tab = town.director.open_tab("/budgets")
    for name in ["Oops", "2028"] {
      tab.click("Delete {name}")
      tab.click("Delete it")
    }

    expect tab.has_text(css("body"), "A department has started a ladder in this budget")
    expect tab.texts(css("td a")) == ["2028"]
  })
}
