import calls { Edit }
import tasks
import test_tabs { css }
import server/scenarios { becomes_true, checkpoint, wait }
import ./budgets
import ./ladders
import ./main { play }
import ./scenario
import ./state { LadderId, Name }
import ./helpers/accounts { id_of }
import ./helpers/city { city_with_cut, cut_ranking, first_ranking, stranded_city }
import ./helpers/pages { choose, figures, listed, offers, open_scenario, shift_in }
import ./helpers/plans {
  change_scenario, compare, copy_of, look_in, make_live, proposed, replaced_in, scenario_names,
}
import ./helpers/town { Town, add_department, approve, new_town, reject, steps_of, submit, write }

with scenarios

test "publishing changes what heads see, sends no mail, and can be taken back" {
  play(() => {
    (city, cut) = city_with_cut()
    (town, parks) = (city.town, city.parks.id)
    wait(1m)
    (since, first) = (checkpoint(), town.board())
    make_live(town, cut)
    told = town.ann.send(Server.ladders.one(parks.budget_id, parks.department_id))
    expect told.budget.terms == Terms { name: "2028", total: 950 }
    expect told.outcome?.ranked.map(it => (Int(it.place), it.is_funded)) == [(0, true), (4, false)]
    expect city.offices("prl").map(office => office.shortfall()) == [some(100), some(350), none]

    town.set_total(900, plan: cut)
    expect town.board().total == 950
    make_live(town, replaced_in(town))
    expect town.board() == first and town.ranked_titles() == first_ranking
    expect scenario_names(town) == ["Before publishing", "Cut"]
    expect town.board(replaced_in(town)).total == 950

    city.town.rank("l")
    expect town.ranked_titles(replaced_in(town)) == cut_ranking
      and town.ranked_titles(cut) == cut_ranking
    wait(1m)
    for name in ["director", "ann", "bo", "cy"] {
      expect since.outgoing_calls("MAIL {name}@example.com").is_empty()
    }
  })
}

test "what was live can't be changed, but ladders leave it, and it can be copied and deleted" {
  play(() => {
    (city, cut) = city_with_cut()
    (town, kept) = (city.town, replaced_in(city.town))
    make_live(town, cut)
    expect city.town.rank("prl", plan: kept) fails e and e.kind is :forbidden
    expect town.set_total(5, plan: kept) fails e and e.kind is :forbidden
    expect change_scenario(town, kept, it => { it.name = "Old" }) fails e and e.kind is :forbidden

    reject(town.director, city.roads.id)
    expect town.ranked_titles(kept) == "Mowing Weekdays Pool Saturdays"
    city.town.rank("l", plan: copy_of(town, kept, "Old"))
    town.director.send(Server.scenario.delete(Seen.of(look_in(town, kept))))
    expect scenario_names(town) == ["Cut", "Old"]
  })
}

test "the name for what was live is reserved, and it doesn't count toward the ten" {
  play(() => {
    (city, cut) = city_with_cut()
    town = city.town
    reserved: Name = each("Before publishing", " before PUBLISHING")
    expect copy_of(town, none, reserved) fails e and e.field == "name"
    expect change_scenario(town, cut, it => { it.name = reserved }) fails e and e.field == "name"

    if each(true, false) { make_live(town, cut) }
    _ = copy_of(town, cut, "Deep cut")
    for i in 0..8 { _ = copy_of(town, none, Name("Option {i}")) }
    expect copy_of(town, none, "Ninth") fails e and e.message.contains("ten scenarios at most")
    town.set_total(900, plan: cut)
    make_live(town, cut)
    expect scenario_names(town).size == 11 and town.ranked_titles() == cut_ranking
  })
}

test "publishing is refused if anything that it rests on has changed since it was shown" {
  play(() => {
    (city, cut) = city_with_cut()
    (town, dee) = (city.town.run_by_eve(), city.town.director)
    museum = LadderId {
      budget_id: town.budget_id,
      department_id: add_department(dee, "Museum", id_of(dee, "ann")),
    }

    submit(town.ann, museum, steps_of([("Guides", 5)]))
    seen = proposed(city.town, cut)
    match each(0..7) {
      0 => town.rank("prllrp", plan: cut)
      1 => town.set_total(951, plan: cut)
      2 => town.rank("prlplr")
      3 => town.set_total(999)
      4 => write(town.bo, town.roads, steps_of([("Potholes", 400), ("Paving", 251)]))
      5 => approve(town.director, museum)
      else => change_scenario(town, cut, it => { it.name = "Trim" })
    }

    live = town.board()
    expect dee.send(Server.publishing.publish(seen)) fails e and e.code == "changed_elsewhere"
    expect town.board() == live and scenario_names(town).size == 1
  })
}

test "publishing isn't stopped by a change to another scenario, or to the budget's name" {
  play(() => {
    (city, cut) = city_with_cut()
    Town { director, budget_id, .. } = city.town
    (other, seen) = (copy_of(city.town, cut, "Other"), proposed(city.town, cut))
    city.town.rank("l", plan: other)
    terms = Terms { name: "2028", total: 1_000 }
    _ = director.send(Server.budgets.update(budget_id, Edit.of(terms, Terms {
      ..terms,
      name: "FY",
    })))

    director.send(Server.publishing.publish(seen))
    expect city.town.ranked_titles() == cut_ranking
    expect director.send(Server.budgets.list())[0].terms == Terms { name: "FY", total: 950 }
  })
}

test "publishing is refused until an adopted budget is reopened" {
  play(() => {
    (city, cut) = city_with_cut()
    city.town.adopt()
    city.town.set_total(899, plan: cut)
    expect make_live(city.town, cut) fails e and e.kind is :forbidden
    expect city.town.board().total == 1_000 and scenario_names(city.town) == ["Cut"]

    city.town.reopen()
    make_live(city.town, cut)
    expect city.town.board().total == 899
  })
}

test "what was live can be published twice in a row, and swaps with live each time" {
  play(() => {
    town = stranded_city().town
    (cut, kept) = (copy_of(town, none, "Cut"), replaced_in(town))
    town.set_total(950, plan: cut)
    make_live(town, cut)
    make_live(town, kept)
    expect town.board().total == 1_060 and town.board(kept).total == 950
    make_live(town, kept)
    expect town.board().total == 950 and town.board(kept).total == 1_060

    town.adopt()
    expect make_live(town, cut) fails e and e.message.starts_with("This budget has been adopted")
    town.reopen()
    expect make_live(town, cut) fails e
      and e.message == "This scenario is already the same as live, so nothing was published."
  })
}

test "of two scenarios that are published at once, one is, and the first live is kept" {
  play(() => {
    (city, cut) = city_with_cut()
    (town, ids) = (city.town, [cut, copy_of(city.town, cut, "Other")])
    town.set_total(5, plan: ids[1])
    (first, seen) = (town.board(), ids.map(id => proposed(town, id)))
    simulate(only: [], () => {
      replies = tasks.map_index(2, i => town.director.post_call(Server.publishing.publish(seen[i])))
      expect replies.count(reply => reply.status() == 200) == 1
      winner = replies.find_where(reply => reply.status() == 200) else never
      expect town.board() == town.board(ids[winner])
      expect town.board(replaced_in(town)) == first
    })
  })
}

test "publishing is saved whole or not at all, even if the server crashes" {
  play(() => {
    (city, cut) = city_with_cut()
    (town, first, seen) = (city.town, city.town.board(), proposed(city.town, cut))
    _ = simulate(() => town.director.post_call(Server.publishing.publish(seen)))
    if scenario_names(town) == ["Cut"] {
      expect town.board() == first
    } else {
      expect town.board() == town.board(cut) and town.board(replaced_in(town)) == first
    }
  })
}

test "a scenario that has come to match live is refused, unless it keeps other places" {
  parks_is_out = each(false, true)
  play(() => {
    (city, cut) = city_with_cut()
    town = city.town
    town.set_total(1_000, plan: cut)
    if parks_is_out { reject(town.director, city.parks.id) }
    city.town.rank("rlrl")
    city.town.rank("rlrl", plan: cut)
    if parks_is_out {
      make_live(town, cut)
      expect town.board() == town.board(cut)
    }

    shown = compare(town)
    expect make_live(town, cut) fails e and e.code == "already_live"
    expect compare(town) == shown
  })
}

test "a budget with no ladders can still be deleted once a scenario has been published" {
  play(() => {
    town = new_town()
    cut = copy_of(town, none, "Cut")
    town.set_total(950, plan: cut)
    make_live(town, cut)
    town.director.send(Server.budgets.delete(Seen.of(town.director.send(Server.budgets.list())[0])))
    expect town.board(replaced_in(town)) fails e and e.message == "There's no such scenario."
  })
}

// ## Through the page

test "a director is shown the gains, the losses and both totals before publishing" with test_tabs {
  play(() => {
    (city, cut) = city_with_cut()
    tab = open_scenario(city.town, cut)
    tab.type("Try another total", "500")
    expect tab.is_disabled("Publish")
    tab.click("Put the line back")
    tab.click("Publish")
    expect tab.texts(css("dialog .stats dt + dd")) == ["$1,000", "$950"]
    expect shift_in(tab, "dialog") == (["Saturdays, Library, $50"], ["Pool, Parks, $100"])
    tab.click("Cancel")
    expect city.town.ranked_titles() == first_ranking

    tab.click("Publish")
    tab.set_network(each(:ok, :lost_reply(1)))
    tab.click("Publish it")
    expect becomes_true(45s, () => tab.is_visible("Cut has been published."))
    expect tab.is_visible("Adopt") and figures(tab)[0] == "$950"
    expect listed(tab) == "Mowing Potholes Weekdays Saturdays | Pool Paving"
    expect city.town.ranked_titles(replaced_in(city.town)) == first_ranking
  })
}

test "a change while the question is open refuses it, and is then shown" with test_tabs {
  play(() => {
    (city, cut) = city_with_cut()
    tab = open_scenario(city.town, cut)
    tab.click("Publish")
    city.town.set_total(899, plan: cut)
    wait(10s)
    tab.click("Publish it")
    expect tab.has_text(css("dialog"), "so nothing was published")
    expect city.town.board().total == 1_000 and scenario_names(city.town) == ["Cut"]
    expect tab.texts(css("dialog .stats dt + dd")) == ["$1,000", "$899"]
    expect shift_in(tab, "dialog") == ([], ["Weekdays Minimum, Library, $200", "Pool, Parks, $100"])

    tab.click("Publish it")
    expect city.town.board().total == 899
  })
}

test "a scenario that another director has just published isn't published again" with test_tabs {
  play(() => {
    town = stranded_city().town
    (cut, kept, first) = (copy_of(town, none, "Cut"), replaced_in(town), town.board())
    town.set_total(950, plan: cut)
    tab = open_scenario(town, cut)
    tab.click("Publish")
    make_live(town.run_by_eve(), cut)
    for _ in 0..2 { tab.click("Publish it") }
    expect town.board().total == 950 and town.board(kept) == first
    expect tab.has_text(css("dialog"), "already the same as live")
    expect tab.texts(css("dialog .stats dt + dd")) == ["$950", "$950"]

    make_live(town, kept)
    expect town.board() == first
    other = copy_of(town, none, "Other")
    expect make_live(town, other) fails e and e.message.contains("already the same as live")
    town.set_total(1_059, plan: other)
    make_live(town, other)
  })
}

test "kept places are published too, and those that were live are kept" with test_tabs {
  play(() => {
    (city, cut) = city_with_cut()
    (town, kept) = (city.town, replaced_in(city.town))
    reject(town.director, city.parks.id)
    make_live(town, cut)
    city.accept(city.parks, city.parks.steps)
    expect offers(town.director.open_tab("/")) == ["1, 5"]
    expect offers(open_scenario(town, copy_of(town, kept, "Old"))) == ["1, 4"]
  })
}

test "the page for what was live offers no changes, but publishes it" with test_tabs {
  play(() => {
    (city, cut) = city_with_cut()
    city.send_round("l")
    make_live(city.town, cut)
    tab = open_scenario(city.town, replaced_in(city.town))
    tab.type("Try another total", "500")
    for control in ["Edit scenario", "Make it the total", "Options for Pool (Parks)"] {
      expect not tab.is_visible(control)
    }

    expect offers(tab).is_empty()
    tab.click("Put the line back")
    tab.click("Publish")
    tab.click("Publish it")
    expect tab.is_visible("Adopt") and figures(tab)[0] == "$1,000" and offers(tab) == ["3, 6"]
  })
}

test "while the budget is adopted, a scenario's page changes it but can't publish it"
    with test_tabs {
  play(() => {
    (city, cut) = city_with_cut()
    city.town.adopt()
    tab = open_scenario(city.town, cut)
    tab.click("Edit scenario")
    tab.type("Total available (USD)", "899")
    tab.click("Save")
    choose(tab, "Weekdays (Library)", "Move up")
    expect listed(tab) == "Mowing Weekdays | Potholes Saturdays Pool Paving"
    expect tab.is_disabled("Publish") and tab.has_text(css("main"), "adopted budget is reopened")
    expect not tab.is_visible("Reopen")
  })
}
