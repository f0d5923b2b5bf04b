import calls { Edit }
import tasks
import test_tabs { css }
import server/scenarios { becomes_true, kill, start, wait }
import ./ladders
import ./main { play }
import ./helpers/city { stranded_city }
import ./helpers/pages { choose, figures, listed }
import ./helpers/town {
  accepted_town, add_budget, approve, look_at, parks_steps, ranked_town, reject, steps_of, submit,
  write,
}

with scenarios

test "funding stops at the first step that doesn't fit, before and after a restart" {
  play(() => {
    town = ranked_town()
    lines = town.board().lines()
    expect town.ranked_titles() == "Mowing Potholes Pool Paving Flowers"
    expect lines.map(line => line.running_total) == [300, 700, 950, 1_130, 1_150]
    expect lines.map(line => line.is_funded) == [true, true, true, false, false]
    kill()
    start([])
    expect town.board().lines() == lines
  })
}

test "a changed amount keeps a ladder out of the ranking until it's accepted again" {
  play(() => {
    town = ranked_town()
    write(town.ann, town.parks, parks_steps())
    expect town.ranked_titles() == "Mowing Potholes Pool Paving Flowers"

    submit(town.ann, town.parks, steps_of([("Mowing", 300), ("Pool", 250), ("Flowers", 19)]))
    expect town.ranked_titles() == "Potholes Paving"
    expect town.rank("rrp") fails e and e.message.starts_with("Only the steps of accepted ladders")
    approve(town.director, town.parks)
    town.rank("rrp")
    expect town.ranked_titles() == "Potholes Paving Mowing"
  })
}

test "returning an accepted ladder takes it out of the ranking" {
  play(() => {
    town = ranked_town()
    reject(town.director, town.roads)
    expect town.ranked_titles() == "Mowing Pool Flowers"
  })
}

test "a ladder in another budget leaves this ranking alone" {
  play(() => {
    town = ranked_town()
    next_year = LadderId { ..town.parks, budget_id: add_budget(town.director, "2029", 5) }
    submit(town.ann, next_year, steps_of([("Goats", 5)]))
    expect town.ranked_titles() == "Mowing Potholes Pool Paving Flowers"
  })
}

test "a ranking can't have a step too many, or come from a head" {
  play(() => {
    town = accepted_town()
    seen = Seen.of(town.board().basis())
    expect town.rank("rrr") fails e and e.kind is :invalid
    expect town.director.send(Server.ranking.arrange(town.budget_id, seen, ["nobody"])) fails e
      and e.kind is :invalid
    expect town.ann.send(Server.ranking.arrange(town.budget_id, seen, town.turns("ppp"))) fails e
      and e.kind is :forbidden
    expect town.ann.send(Server.ranking.one(town.budget_id)) fails e and e.kind is :forbidden
  })
}

test "an old screen can't rank a ladder that has been changed and accepted again since" {
  play(() => {
    town = accepted_town()
    seen = Seen.of(town.board().basis())
    submit(town.ann, town.parks, steps_of([("Mowing", 900)]))
    approve(town.director, town.parks)
    expect town.director.send(Server.ranking.arrange(town.budget_id, seen, town.turns("p"))) fails e
      and e.message.contains("has just changed, so that wasn't saved")
  })
}

test "of three rankings that are sent at once, one is saved" {
  play(() => {
    town = accepted_town()
    (seen, orders) = (Seen.of(town.board().basis()), ["ppprr", "rrppp", "prprp"])
    simulate(only: [], () => {
      replies = tasks.map_index(orders.size, i => {
        town.director.post_call(Server.ranking.arrange(town.budget_id, seen, town.turns(orders[i])))
      })

      expect replies.count(reply => reply.status() == 200) == 1
      winner = replies.find_where(reply => reply.status() == 200) else never
      expect town.board().turns == town.turns(orders[winner])
    })
  })
}

test "if a head changes a ladder just as it's ranked, it ends up out of the ranking" {
  play(() => {
    town = accepted_town()
    arranging =
      Server.ranking.arrange(town.budget_id, Seen.of(town.board().basis()), town.turns("ppp"))
    saving = Server.ladders.save(town.parks, Edit.of(parks_steps(), steps_of([("Mowing", 900)])))
    simulate(only: [], () => {
      _ = tasks.map_index(2, i => if i == 0 {
        town.director.post_call(arranging)
      } else {
        town.ann.post_call(saving)
      })

      expect look_at(town.ann, town.parks).status == :draft and town.board().turns.is_empty()
    })
  })
}

test "a change and its removal from the ranking are saved together, even if the server crashes" {
  play(() => {
    town = ranked_town()
    saving = Server.ladders.save(town.parks, Edit.of(parks_steps(), steps_of([("Mowing", 900)])))
    _ = simulate(() => town.ann.post_call(saving))
    is_saved = look_at(town.ann, town.parks).steps != parks_steps()
    expect town.board().turns == town.turns(if is_saved { "rr" } else { "prprp" })
  })
}

// ## Through the page

test "a director weaves the ladders together, and sees where the money runs out" with test_tabs {
  play(() => {
    tab = accepted_town().director.open_tab("/")
    expect tab.is_visible("Nothing is ranked yet") and tab.is_visible("5 steps to rank")
    tab.click("Rank the next step of Roads")
    expect listed(tab) == "Potholes |"
    expect tab.texts(css(".waiting small"))
      == ["Parks", "Minimum · $300", "Roads", "Extra 1 · $180"]

    tab.click("Rank them all, minimums first")
    expect listed(tab) == "Potholes Mowing Pool | Paving Flowers"
    expect tab.texts(css(".line .place")) == ["1", "2", "3", "4", "5"]
    expect tab.texts(css(".line .figures strong")) == ["$400", "$300", "$250", "$180", "$20"]
    expect tab.texts(css(".line .figures small"))
      == ["$400", "$700", "$950", "$1,130", "$1,150"].map(sum => "{sum} so far")
    expect tab.is_visible("$50 left of $1,000")
  })
}

test "a moved step takes its department's others along, and that can be undone" with test_tabs {
  play(() => {
    town = ranked_town()
    tab = town.director.open_tab("/")
    choose(tab, "Flowers (Parks)", "Move up")
    expect listed(tab) == "Mowing Potholes Pool Flowers | Paving"
    choose(tab, "Paving (Roads)", "Move to the top")
    expect listed(tab) == "Potholes Paving Mowing | Pool Flowers"
    expect tab.is_visible("1 other step of Roads moved too, to keep its ladder in order.")
    choose(tab, "Pool (Parks)", "Take out of the ranking")
    expect listed(tab) == "Potholes Paving Mowing |"
    tab.click("Undo")
    choose(tab, "Paving (Roads)", "Move down")
    expect town.ranked_titles() == "Potholes Mowing Paving Pool Flowers"
  })
}

test "a step is dragged across the funding line, but never past its own department's"
    with test_tabs {
  play(() => {
    tab = ranked_town().director.open_tab("/")
    tab.drag(css(".place", text: "4"), css(".place", text: "3"))
    expect listed(tab) == "Mowing Potholes Paving | Pool Flowers"
    tab.drag(css(".place", text: "5"), css(".place", text: "4"))
    expect tab.is_visible("A department's steps stay in the order of its ladder.")
    tab.drag(css(".place", text: "3"), css(".place", text: "5"))
    expect listed(tab) == "Mowing Potholes Pool Flowers | Paving"
  })
}

test "quick changes show at once, and are saved once, whatever the network does" with test_tabs {
  play(() => {
    town = accepted_town()
    tab = town.director.open_tab("/")
    tab.set_network(each(:late_request(3s), :lost_request(1), :lost_reply(1)))
    for department in ["Parks", "Roads", "Parks"] {
      tab.click("Rank the next step of {department}")
    }

    expect listed(tab) == "Mowing Potholes Pool |"
    wait(45s)
    expect listed(tab) == "Mowing Potholes Pool |"
      and town.ranked_titles() == "Mowing Potholes Pool"
  })
}

test "a move that a head's change overtakes is dropped, and the director is told" with test_tabs {
  play(() => {
    town = ranked_town()
    tab = town.director.open_tab("/")
    tab.set_network(:late_request(5s), only: "/_calls/ranking/arrange")
    choose(tab, "Flowers (Parks)", "Move up")
    write(town.ann, town.parks, steps_of([("Mowing", 900)]))
    expect becomes_true(20s, () => tab.has_text(css("body"), "so that wasn't saved"))
    wait(10s)
    expect listed(tab) == "Potholes Paving |" and town.ranked_titles() == "Potholes Paving"
  })
}

test "the figures and the bar agree with the ranking" with test_tabs {
  play(() => {
    tab = ranked_town().director.open_tab("/")
    expect figures(tab) == ["$1,000", "$950", "$50", "$130"]
    for detail in ["$1,150 is ranked", "3 of 5 ranked steps", "Would fund “Paving”"] {
      expect tab.is_visible(detail)
    }

    // The bar is $1,150 long, so $400 is 34.78% of it, and $1,000 is 86.96%.
    expect tab.count(css(".segment")) == 5
      and tab.count(css(".segment:nth-child(n+4).unfunded")) == 2
    expect tab.attribute(css(".segment:nth-child(2):not(.unfunded)"), "style") == "width: 34.78%;"
    expect tab.attribute(css(".marker"), "style") == "inset-inline-start: 86.96%;"
    expect tab.count(css(".minimums")) == 0
  })
}

test "another total is only tried until the director keeps it" with test_tabs {
  play(() => {
    town = ranked_town()
    tab = town.director.open_tab("/")
    tab.type("Try another total", "690")
    expect listed(tab) == "Mowing | Potholes Pool Paving Flowers"
    expect figures(tab) == ["$690", "$300", "$390", "$10"]
    expect tab.texts(css(".minimums")) == ["No minimum is funded for Roads."]
    choose(tab, "Pool (Parks)", "Move up")
    expect town.board().total == 1_000
      and town.ranked_titles() == "Mowing Pool Potholes Paving Flowers"

    tab.click("Put the line back")
    expect figures(tab)[0] == "$1,000"
    tab.type("Try another total", "1130")
    tab.click("Make it the total")
    expect town.board().total == 1_130 and figures(tab) == ["$1,130", "$1,130", "$0", "$20"]
  })
}

test "a ladder that's accepted again can be put back where it was" with test_tabs {
  play(() => {
    town = ranked_town()
    submit(town.ann, town.parks, steps_of([("Mowing", 300), ("Pond", 100)]))
    approve(town.director, town.parks)
    tab = town.director.open_tab("/")
    expect listed(tab) == "Potholes Paving |"
    tab.click("Put the ladder back at 1, 3")
    expect town.ranked_titles() == "Mowing Potholes Pond Paving"
  })
}

test "the spreadsheet has the ranking as it's saved, whatever total is being tried" with test_tabs {
  play(() => {
    tab = ranked_town().director.open_tab("/")
    tab.type("Try another total", "0")
    tab.click("Download")
    sheet = tab.downloads()[0].text()
    expect sheet.lines().size == 6
    expect sheet.lines()[0]
      .ends_with("Rank,Department,Level,Step,What it buys,Amount (USD),Running total,Funded")
    expect sheet.lines()[3] == "3,Parks,Extra 1,Pool,Pool for a year.,250,950,Yes"
    expect sheet.lines()[4] == "4,Roads,Extra 1,Paving,Paving for a year.,180,1130,No"
  })
}

test "the spreadsheet has the budget's name, and no step's name is a formula or splits a cell"
    with test_tabs {
  play(() => {
    city = stranded_city()
    city.accept(city.parks, steps_of([("=1+1", 300), (`Pool, "big"`, 100)]))
    city.town.rank("prlrpll")
    tab = city.town.director.open_tab("/")
    tab.click("Download")
    expect tab.downloads()[0].name == "2028.csv"
    rows = tab.downloads()[0].text().lines().map(row => Text(row))
    expect rows[1].contains(`,"'=1+1",`) and rows[5].contains(`,"Pool, ""big""",`)
  })
}

test "a trial can still be ended once the ranking has emptied" with test_tabs {
  play(() => {
    town = ranked_town()
    town.rank("p")
    tab = town.director.open_tab("/")
    tab.type("Try another total", "500")
    choose(tab, "Mowing (Parks)", "Take out of the ranking")
    expect tab.is_disabled("Adopt")
    tab.click("Put the line back")
    expect figures(tab) == ["$1,000", "$0", "$1,000"]
  })
}
