import calls { Edit, Seen }
import tasks
import test_tabs { css }
import server/scenarios { becomes_true, kill, start, wait }
import ./budgets
import ./main { play }
import ./ranking
import ./state { LadderId }
import ./helpers/accounts { invited }
import ./helpers/city { city_with_cut, cut_ranking, first_ranking, ranked_city, stranded_city }
import ./helpers/pages { choose, figures, listed, offers, open_scenario, put_back }
import ./helpers/plans { change_scenario, copy_of, look_in }
import ./helpers/town { Town, add_budget, approve, new_town, reject, steps_of, submit, write }

with scenarios

test "a scenario starts with the total, ranking and kept places of its source, and is saved" {
  play(() => {
    city = ranked_city()
    city.send_round("p")
    first = copy_of(city.town, none, "First")
    was = city.town.board()
    city.town.set_total(5)
    city.town.rank("lr")
    second = copy_of(city.town, first, "Second")
    kill()
    start([])
    expect was.lineup.out == [city.parks.id.department_id]
    expect city.town.board(first) == was and city.town.board(second) == was
  })
}

test "a ladder that's changed or returned leaves every scenario, even if it isn't ranked live" {
  play(() => {
    city = ranked_city()
    whole = copy_of(city.town, none, "Whole")
    city.town.rank("lp")
    short = copy_of(city.town, none, "Short")
    city.town.rank("l")
    write(city.parks.head, city.parks.id, city.parks.steps)
    expect city.town.ranked_titles(whole) == first_ranking

    if each(true, false) {
      reject(city.town.director, city.parks.id)
    } else {
      write(city.parks.head, city.parks.id, steps_of([("Goats", 5)]))
    }

    expect city.town.ranked_titles(whole) == "Potholes Weekdays Paving Saturdays"
    expect city.town.ranked_titles(short) == "Weekdays"
  })
}

test "a scenario belongs to one budget" {
  play(() => {
    city = ranked_city()
    cut = copy_of(city.town, none, "Cut")
    expect copy_of(city.town, none, each("cut", " CUT ")) fails e and e.field == "name"

    next_year = Town { ..city.town, budget_id: add_budget(city.town.director, "2029", 7) }
    expect next_year.board(copy_of(next_year, none, "Cut")).total == 7
    expect copy_of(next_year, cut, "Stray") fails e and e.kind is :not_found
    expect copy_of(Town { ..city.town, budget_id: "none" }, none, "Stray") fails e
      and e.kind is :not_found

    write(
      city.parks.head,
      LadderId { ..city.parks.id, budget_id: next_year.budget_id },
      city.parks.steps,
    )
    expect city.town.ranked_titles(cut) == first_ranking
  })
}

test "of twelve scenarios that are made at once, ten are kept" {
  play(() => {
    town = new_town()
    simulate(only: [], () => {
      replies = tasks.map_index(12, i => {
        town.director.post_call(Server.scenario.add(town.budget_id, Name("Option {i}"), none))
      })

      expect replies.count(reply => reply.status() == 200) == 10
      expect replies.count(reply => reply.contains("ten scenarios at most")) == 2
    })
  })
}

test "a budget's scenarios go when it's deleted" {
  play(() => {
    town = new_town()
    kept = copy_of(town, none, "Cut")
    mistake = Town { ..town, budget_id: add_budget(town.director, "2029", 7) }
    gone = copy_of(mistake, none, "Cut")
    town.director.send(Server.budgets.delete(Seen.of(town.director.send(Server.budgets.list())[0])))
    expect town.board(gone) fails e and e.message == "There's no such scenario."
    expect town.board(kept).total == 1_000
  })
}

test "changing a scenario leaves live and the others alone, even while the budget is adopted" {
  play(() => {
    (city, cut) = city_with_cut()
    Town { director, budget_id, .. } = city.town
    if each(true, false) { city.town.adopt() }

    live = director.send(Server.ranking.one(budget_id))
    other = copy_of(city.town, cut, "Other")
    city.town.set_total(899, plan: cut)
    city.town.rank("lr", plan: cut)
    expect city.town.ranked_titles(cut) == "Weekdays Potholes" and city.town.board(cut).total == 899
    expect city.town.ranked_titles(other) == cut_ranking and city.town.board(other).total == 950

    director.send(Server.scenario.delete(Seen.of(look_in(city.town, cut))))
    expect city.town.board(cut) fails e and e.kind is :not_found
    expect director.send(Server.ranking.one(budget_id)) == live
    expect city.town.ranked_titles() == first_ranking and live.board.total == 1_000
  })
}

test "a scenario can be renamed, but not as another is" {
  play(() => {
    (city, cut) = city_with_cut()
    _ = copy_of(city.town, none, "Growth")
    expect change_scenario(city.town, cut, it => { it.name = "growth" }) fails e
      and e.field == "name"
    change_scenario(city.town, cut, it => { it.name = "CUT" })
    change_scenario(city.town, cut, it => { it.name = "Trim" })
    expect look_in(city.town, cut).details == ScenarioDetails { name: "Trim", total: 950 }
    _ = copy_of(city.town, none, "Cut")
  })
}

test "no scenario can be named as live is, though its name may start that way" {
  play(() => {
    (city, cut) = city_with_cut()
    names: List<Name> = ["Live", " live ", "LIVE"]
    for name in names {
      expect copy_of(city.town, none, name) fails e and e.field == "name"
      expect change_scenario(city.town, cut, it => { it.name = name }) fails e and e.field == "name"
    }

    expect look_in(city.town, copy_of(city.town, none, "Live plus 5%")).details.name
      == "Live plus 5%"
  })
}

test "a name that's reserved or taken is refused with its own reason" {
  play(() => {
    town = stranded_city().town
    _ = copy_of(town, none, "Cut")
    refusals: List<(Name, Text)> = [
      (" LIVE", "That name is kept for the live ranking."),
      ("before publishing", "That name is kept for what publishing replaces."),
      ("cut", "This budget already has a scenario with that name."),
    ]

    for (name, refusal) in refusals {
      expect copy_of(town, none, name) fails e and e.message == refusal
    }
  })
}

test "a scenario can't rank a step too many, or one that isn't accepted" {
  play(() => {
    (city, cut) = city_with_cut()
    reject(city.town.director, city.library.id)
    expect city.town.rank(each("ppp", "pl"), plan: cut) fails e and e.kind is :invalid
  })
}

test "a move is refused once the scenario or a ladder has changed, but not for a change elsewhere" {
  play(() => {
    (city, cut) = city_with_cut()
    moving =
      Server.scenario.arrange(cut, Seen.of(city.town.board(cut).basis()), city.town.turns("r"))
    meanwhile = each(0..4)
    match meanwhile {
      0 => city.town.rank("prlprl", plan: cut)
      1 => city.town.set_total(949, plan: cut)
      2 => {
        city.send_round("p")
        city.town.rank("prllpr", plan: cut)
      }
      else => {
        city.town.rank("l")
        city.town.set_total(5)
        city.town.rank("p", plan: copy_of(city.town, cut, "Other"))
      }
    }

    if meanwhile < 3 {
      expect city.town.director.send(moving) fails e and e.message == ranking.stale_move
    } else {
      city.town.director.send(moving)
      expect city.town.ranked_titles(cut) == "Potholes"
    }
  })
}

test "an old screen can't delete a scenario that has changed, or type over its total" {
  play(() => {
    (city, cut) = city_with_cut()
    (director, seen) = (city.town.director, look_in(city.town, cut))
    city.town.rank("p", plan: cut)
    expect director.send(Server.scenario.delete(Seen.of(seen))) fails e
      and e.code == "changed_elsewhere"

    city.town.set_total(5, plan: cut)
    typed = Edit.of(seen.details, ScenarioDetails { ..seen.details, total: 7 })
    expect director.send(Server.scenario.update(cut, typed)) fails e
      and e.code == "changed_elsewhere"
  })
}

// ## Through the page

test "a director starts a scenario and works on it, and another copies and deletes it"
    with test_tabs {
  play(() => {
    town = ranked_city().town
    tab = town.director.open_tab("/")
    tab.click("Scenarios")
    expect tab.is_visible("There are no scenarios yet")
    tab.click("New scenario")
    tab.type("Name", "Cut")
    tab.click("Start it")
    expect tab.texts(css("h1")) == ["Cut Scenario"] and not tab.is_visible("Adopt")
    expect tab.is_visible("This is a scenario, not the live ranking. Heads can't see it.")

    tab.click("Edit scenario")
    tab.type("Total available (USD)", "950")
    tab.click("Save")
    choose(tab, "Saturdays (Library)", "Move up")
    choose(tab, "Saturdays (Library)", "Move up")
    expect listed(tab) == "Mowing Potholes Weekdays Saturdays | Pool Paving"
    expect figures(tab) == ["$950", "$950", "$0", "$100"]

    eve = invited("eve", :director).0.open_tab("/budgets/{town.budget_id}/scenarios")
    eve.click("New scenario")
    eve.type("Name", "cut")
    eve.type("Start as a copy of", "Cut")
    eve.click("Start it")
    expect eve.is_visible("This budget already has a scenario with that name.")
    eve.type("Name", "Deep cut")
    eve.click("Start it")
    expect listed(eve) == listed(tab)

    eve.click("Scenarios")
    eve.click("Delete Cut")
    expect eve.texts(css(".scenario h2")) == ["Cut", "Deep cut"]
    eve.click("Delete it")
    expect eve.texts(css(".scenario h2")) == ["Deep cut"]
    expect town.ranked_titles() == first_ranking and town.board().total == 1_000
  })
}

test "Undo, a total that's tried and the spreadsheet are all the scenario's own" with test_tabs {
  play(() => {
    (city, cut) = city_with_cut()
    tab = open_scenario(city.town, cut)
    choose(tab, "Weekdays (Library)", "Take out of the ranking")
    expect city.town.ranked_titles(cut) == "Mowing Potholes Pool Paving"
    tab.click("Undo")
    expect city.town.ranked_titles(cut) == cut_ranking

    tab.type("Try another total", "890")
    expect tab.texts(css(".minimums")) == ["No minimum is funded for Library."]
    tab.click("Download")
    expect tab.downloads()[0].name == "2028, scenario Cut.csv"
    expect tab.downloads()[0].text().lines()[4]
      == "4,Library,Extra 1,Saturdays,Saturdays for a year.,50,950,Yes"

    tab.click("Make it the total")
    expect city.town.board(cut).total == 890
    expect city.town.ranked_titles() == first_ranking and city.town.board().total == 1_000
  })
}

test "Undo goes to the ranking that was changed, even from another's page" with test_tabs {
  play(() => {
    (city, cut) = city_with_cut()
    other = copy_of(city.town, cut, "Other")
    city.town.rank("prpr", plan: other)
    tab = each(open_scenario(city.town, cut), city.town.director.open_tab("/"))
    choose(tab, "Weekdays (Library)", "Take out of the ranking")
    tab.click("Scenarios")
    tab.click("Open Other")
    tab.click("Undo")
    expect city.town.ranked_titles(cut) == cut_ranking
      and city.town.ranked_titles() == first_ranking
    expect listed(tab) == "Mowing Potholes Pool | Paving"
  })
}

test "quick moves in a scenario show at once, and one that's overtaken is dropped" with test_tabs {
  play(() => {
    (city, cut) = city_with_cut()
    city.town.rank("", plan: cut)
    tab = open_scenario(city.town, cut)
    tab.set_network(:late_request(3s), only: "/_calls/scenario/arrange")
    for department in ["Parks", "Roads", "Parks"] {
      tab.click("Rank the next step of {department}")
    }

    expect listed(tab) == "Mowing Potholes Pool |"
    wait(20s)
    expect city.town.ranked_titles(cut) == "Mowing Potholes Pool"

    tab.set_network(:late_request(3s), only: "/_calls/scenario/arrange")
    choose(tab, "Pool (Parks)", "Take out of the ranking")
    city.town.rank("l", plan: cut)
    expect becomes_true(20s, () => tab.has_text(css("body"), "so that wasn't saved"))
    expect not tab.is_visible("Undo")
    wait(10s)
    expect listed(tab) == "Weekdays |" and city.town.ranked_titles(cut) == "Weekdays"
  })
}

test "live and a scenario each offer a ladder their own places" with test_tabs {
  play(() => {
    (city, cut) = city_with_cut()
    (town, dearer) = (city.town, steps_of([("Mowing", 300), ("Pool", 120)]))
    write(city.parks.head, city.parks.id, dearer)
    tab = open_scenario(town, cut)
    expect listed(tab) == "Potholes Weekdays Saturdays Paving |" and figures(tab)[2] == "$50"
    expect tab.texts(css(".minimums")) == ["No minimum is funded for Parks."]

    city.accept(city.parks, dearer)
    expect put_back(tab, city.parks) == "1, 5"
    expect listed(tab) == "Mowing Potholes Weekdays Saturdays | Pool Paving"
    expect figures(tab)[3] == "$120"

    live = town.director.open_tab("/")
    expect listed(live) == "Potholes Weekdays Paving Saturdays |" and offers(live) == ["1, 4"]
  })
}

test "a head has no link to scenarios, and their pages tell her nothing" with test_tabs {
  play(() => {
    (city, cut) = city_with_cut()
    expect not city.town.ann.open_tab("/").is_visible("Scenarios")
    screens = ["", "/{cut.scenario_id}", "/none"].map(end => {
      city.town.ann.open_tab("/budgets/{cut.budget_id}/scenarios{end}").texts(css("main"))
    })

    expect screens.all(texts => texts == screens[0])
    expect screens[0][0].starts_with("You don't have permission to do that.")
  })
}

test "a newly accepted ladder waits in a scenario" with test_tabs {
  play(() => {
    town = new_town()
    early = copy_of(town, none, "Early")
    submit(town.ann, town.parks, steps_of([("Mowing", 300)]))
    approve(town.director, town.parks)
    town.rank("p")
    tab = open_scenario(town, early)
    expect tab.is_visible("Nothing is ranked yet") and tab.is_visible("1 step to rank")
    expect offers(tab).is_empty()
  })
}
