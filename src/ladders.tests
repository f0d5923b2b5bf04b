import test_tabs { css }
import time
import server/scenarios { wait }
import ./budgets
import ./main { play }
import ./state { Terms }
import ./helpers/accounts { id_of }
import ./helpers/city { stranded_city }
import ./helpers/pages { fill_in }
import ./helpers/town {
  Town, add_budget, address_of, approve, look_at, new_town, parks_steps, reject, roads_steps,
  seen_by, steps_of, submit, write,
}

with scenarios

test "a director only sees a ladder's steps while it's handed in" {
  play(() => {
    Town { director, ann, parks, .. } = new_town()
    expect look_at(director, parks).status is none
    write(ann, parks, parks_steps())
    expect look_at(director, parks).status == :draft and look_at(director, parks).steps.is_empty()
    ann.send(Server.ladders.hand_in(parks, seen_by(ann, parks), none))
    expect look_at(director, parks).steps == parks_steps()

    write(ann, parks, parks_steps())
    expect look_at(director, parks).status == :handed_in
    write(ann, parks, roads_steps())
    expect look_at(director, parks).status == :draft and look_at(director, parks).steps.is_empty()
  })
}

test "neither a director nor another head can change a ladder, or hand it in" {
  play(() => {
    Town { director, ann, bo, parks, .. } = new_town()
    submit(ann, parks, parks_steps())
    expect look_at(ann, parks).may_edit and not look_at(director, parks).may_edit
    expect look_at(bo, parks) fails e and e.kind is :not_found
    refusals = [
      (director, "Only the department's head can change its ladder, or hand it in."),
      (bo, "That isn't one of your departments."),
    ]
    for (person, refusal) in refusals {
      saving = Server.ladders.save(parks, Edit.of(parks_steps(), roads_steps()))
      expect person.send(saving) fails e and e.message == refusal
      expect person.send(Server.ladders.hand_in(parks, seen_by(ann, parks), none)) fails e
        and e.message == refusal
    }
  })
}

test "a ladder needs a minimum, and can't repeat a step or have too many" {
  play(() => {
    Town { ann, parks, .. } = new_town()
    step = copy parks_steps()[0]
    for steps in [
      List<Step>(),
      List.filled(2, step),
      List.filled_by(21, id => Step { ..step, id }),
    ] {
      expect write(ann, parks, steps) fails e and e.message.starts_with("A ladder has a minimum")
    }

    expect ann.send(Server.ladders.hand_in(parks, seen_by(ann, parks), none)) fails e
      and e.message == "Write the ladder before you hand it in."
    write(ann, parks, List.filled_by(20, id => Step { ..step, id }))
  })
}

test "the largest ladder can be saved, and changed" {
  play(() => {
    Town { ann, parks, .. } = new_town()
    step = Step {
      id: 0,
      title: "🌳".repeat(80),
      amount: 1_000_000_000_000,
      buys: "🌳".repeat(1_000),
    }

    largest = List.filled_by(20, id => Step { ..step, id })
    write(ann, parks, largest.reversed())
    write(ann, parks, largest)
    expect look_at(ann, parks).steps == largest
  })
}

test "an old screen can't overwrite a newer ladder, or hand it in unread" {
  play(() => {
    Town { ann, parks, .. } = new_town()
    write(ann, parks, parks_steps())
    seen = seen_by(ann, parks)
    write(ann, parks, roads_steps())
    expect ann.send(Server.ladders.save(parks, Edit.of([], parks_steps()))) fails e
      and e.code == "changed_elsewhere"
    expect ann.send(Server.ladders.hand_in(parks, seen, none)) fails e
      and e.code == "changed_elsewhere"
  })
}

test "a ladder passes to the department's next head" {
  play(() => {
    town = new_town()
    write(town.ann, town.parks, parks_steps())
    town.change_parks(parks => { parks.head_id = id_of(town.director, "bo") })
    expect look_at(town.bo, town.parks).steps == parks_steps()
    expect look_at(town.ann, town.parks) fails e and e.kind is :not_found
  })
}

test "a retired department can't start a ladder" {
  play(() => {
    town = new_town()
    town.change_parks(parks => { parks.is_retired = true })
    expect write(town.ann, town.parks, parks_steps()) fails e
      and e.message.contains("has been retired")
  })
}

test "a previous draft isn't shown to a director, or to another head" {
  play(() => {
    Town { director, ann, bo, parks, .. } = new_town()
    write(ann, parks, parks_steps())
    asking = Server.ladders.previous(add_budget(director, "2029", 1), parks.department_id)
    expect ann.send(asking)?.steps == parks_steps()
    expect director.send(asking) is none
    expect bo.send(asking) fails e and e.kind is :not_found
  })
}

test "the ladder to copy is the latest earlier one in the same currency" {
  play(() => {
    city = stranded_city()
    Town { director, ann, parks, .. } = city.town
    in_euros = director.send(Server.budgets.add(Terms { name: "2029", total: 1_000 }, "EUR"))
    _ = add_budget(director, "2030", 1_000)
    latest = add_budget(director, "2031", 1_000)
    expect ann.send(Server.ladders.previous(in_euros, parks.department_id)) is none
    write(ann, LadderId { ..parks, budget_id: in_euros }, steps_of([("Mowing", 280)]))
    expect ann.send(Server.ladders.previous(latest, parks.department_id))
      == EarlierLadder { budget_name: "2028", steps: steps_of([("Mowing", 300), ("Pool", 100)]) }
  })
}

// ## Through the page

test "a head writes a ladder, puts its extras in order and hands it in" with test_tabs {
  play(() => {
    tab = new_town().ann.open_tab("/")
    tab.click("Start the ladder")
    fill_in(tab, "Minimum", "Mowing", "1,200")
    for _ in 0..3 { tab.click("Add an extra") }
    fill_in(tab, "Extra 1", "Statue", "5")
    fill_in(tab, "Extra 2", "Flowers", "0")
    fill_in(tab, "Extra 3", "Pool", "500")
    tab.click("Move Extra 3 earlier")
    tab.click("Remove Extra 1")
    tab.click("Save")
    expect tab.is_visible("Enter a whole amount from 1 to a trillion.")

    tab.type("Extra 2: amount", "300")
    expect tab.texts(css("output")) == ["$1,200 in all", "$1,700 in all", "$2,000 in all"]
    tab.click("Save")
    expect tab.texts(css("h3")) == ["Mowing", "Pool", "Flowers"]
    expect tab.texts(css(".figures strong")) == ["$1,200", "+$500", "+$300"]
    expect tab.texts(css(".figures small")) == ["$1,700 in all", "$2,000 in all"]
    expect tab.attribute(css("li:last-child .below"), "style") == "width: 85%;"
    expect tab.attribute(css("li:last-child .added"), "style") == "width: 15%;"

    tab.click("Hand in")
    expect tab.is_visible("Handed in") and not tab.is_visible("Hand in")
  })
}

test "a half-written ladder lasts through a reload" with test_tabs {
  play(() => {
    town = new_town()
    tab = town.ann.open_tab("{address_of(town.parks)}/edit")
    tab.click("Add an extra")
    fill_in(tab, "Extra 1", "Pool", "500")
    wait(5s)
    tab.reload()
    expect tab.value("Extra 1: name") == "Pool"
  })
}

test "a ladder is overdue after its due date, and can still be handed in" with test_tabs {
  play(() => {
    Town { director, ann, parks, budget_id, .. } = new_town()
    terms = Terms { name: "2028", total: 1_000 }
    due_today = Terms { ..terms, due: time.Date.of(2027, 3, 1) }
    _ = director.send(Server.budgets.update(budget_id, Edit.of(terms, due_today)))
    write(ann, parks, parks_steps())
    on_time = ann.open_tab("/")
    expect on_time.is_visible("Due Mar 1, 2027")
    on_time.close()

    wait(24h)
    late = ann.open_tab("/")
    expect late.is_visible("Overdue since Mar 1, 2027")
    late.click("Hand in")
    expect late.is_visible("Due Mar 1, 2027")
  })
}

test "a head is told that a ladder is overdue just when they can start it or hand it in"
    with test_tabs {
  (moves, is_retired) = (each(0..=4), each(false, true))
  play(() => {
    town = new_town()
    if moves >= 1 { write(town.ann, town.parks, parks_steps()) }
    if moves >= 2 { submit(town.ann, town.parks, parks_steps()) }
    if moves >= 3 { approve(town.director, town.parks) }
    if moves >= 4 { reject(town.director, town.parks) }
    terms = Terms { name: "2028", total: 1_000 }
    overdue = Terms { ..terms, due: time.Date.of(2027, 2, 1) }
    _ = town.director.send(Server.budgets.update(town.budget_id, Edit.of(terms, overdue)))
    town.change_parks(parks => { parks.is_retired = is_retired })
    tab = town.ann.open_tab("/")
    expect tab.is_visible("Overdue since Feb 1, 2027")
      == (tab.is_visible("Start the ladder") or tab.is_visible("Hand in"))
  })
}

test "a head starts next year's ladder from this year's" with test_tabs {
  play(() => {
    town = new_town()
    write(town.ann, town.parks, parks_steps())
    _ = add_budget(town.director, "2029", 1_000)
    tab = town.ann.open_tab("/")
    tab.click("Start the ladder")
    tab.click("Start from a copy of it")
    tab.type("Minimum: amount", "310")
    tab.click("Save")
    expect tab.texts(css(".figures strong")) == ["$310", "+$250", "+$20"]

    tab.click("2029")
    tab.click("2028")
    expect tab.texts(css(".figures strong")) == ["$300", "+$250", "+$20"]
  })
}
