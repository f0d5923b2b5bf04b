// "Use what's left" is a button on the page, which saves as any other move does.
import test_tabs { BrowserTab, css }
import server/scenarios { becomes_true, checkpoint, wait }
import ./ladders { LadderPage }
import ./main { play }
import ./helpers/city { City, stranded_city, stranded_ranking }
import ./helpers/pages { choose, figures, listed, offered, open_scenario }
import ./helpers/plans { copy_of, make_live, replaced_in }
import ./helpers/town { steps_of, write }

with scenarios, test_tabs

const button = "Use what's left"

fn left_over(tab: BrowserTab) -> Text { figures(tab)[2] }

test "a press funds the steps that were offered, sends no mail, and can be undone" {
  play(() => {
    city = stranded_city()
    (town, tab) = (city.town, city.town.director.open_tab("/"))
    wait(1m)
    expect offered(tab) == "2 steps for $150" and town.ranked_titles() == stranded_ranking
    expect city.roads.shortfall() == 90

    since = checkpoint()
    tab.click(button)
    expect listed(tab) == "Mowing Potholes Weekdays Pool Saturdays | Paving Sundays"
    expect figures(tab) == ["$1,060", "$1,050", "$10", "$240"] and offered(tab) is none
    expect tab.is_visible("Moved up 2 steps for $150.")
    expect town.ann.open_tab("/").texts(css(".verdict"))
      == ["Funded · ranked 1", "Funded · ranked 4"]
    expect city.roads.shortfall() == 240 and city.library.shortfall() == 300

    tab.click("Undo")
    wait(1m)
    expect offered(tab) == "2 steps for $150" and town.ranked_titles() == stranded_ranking
    expect since.outgoing_calls("MAIL").is_empty()
  })
}

test "the offer follows the ranking, though later steps would spend more" {
  play(() => {
    town = stranded_city().town
    town.set_total(1_010)
    tab = town.director.open_tab("/")
    expect offered(tab) == "1 step for $100"
    tab.click(button)
    expect listed(tab) == "Mowing Potholes Weekdays Pool | Paving Saturdays Sundays"
    expect left_over(tab) == "$10"
  })
}

test "a step that takes exactly what's left is offered" {
  play(() => {
    town = stranded_city().town
    town.set_total(950)
    tab = town.director.open_tab("/")
    expect offered(tab) == "1 step for $50"
    tab.click(button)
    expect listed(tab) == "Mowing Potholes Weekdays Saturdays | Paving Pool Sundays"
    expect left_over(tab) == "$0"
  })
}

test "there's no offer if no step fits, or every one is funded" {
  play(() => {
    town = stranded_city().town
    town.set_total(each(949, 1_360))
    tab = town.director.open_tab("/")
    expect tab.is_visible("Funding line") and offered(tab) is none
  })
}

test "a step that waits to be ranked isn't offered" {
  play(() => {
    town = stranded_city().town
    town.set_total(1_110)
    tab = town.director.open_tab("/")
    expect offered(tab) == "3 steps for $210"
    choose(tab, "Sundays (Library)", "Take out of the ranking")
    expect offered(tab) == "2 steps for $150"
    tab.click(button)
    expect listed(tab) == "Mowing Potholes Weekdays Pool Saturdays | Paving"
    expect left_over(tab) == "$60" and offered(tab) is none
    expect tab.texts(css(".waiting strong")) == ["Sundays"]
  })
}

test "with nothing funded, the steps go to the top, but none without its ladder's earlier ones" {
  play(() => {
    town = stranded_city().town
    town.set_total(299)
    tab = town.director.open_tab("/")
    expect offered(tab) == "2 steps for $250"
    tab.click(button)
    expect listed(tab) == "Weekdays Saturdays | Mowing Potholes Paving Pool Sundays"

    // Now no minimum fits, so Saturdays, Sundays and Pool can't be funded either.
    town.set_total(199)
    tab.reload()
    expect left_over(tab) == "$199" and offered(tab) is none
  })
}

test "there's no offer while another total is being tried" {
  play(() => {
    tab = stranded_city().town.director.open_tab("/")
    tab.type("Try another total", "1110")
    expect left_over(tab) == "$210" and offered(tab) is none
    tab.click("Put the line back")
    expect offered(tab) == "2 steps for $150"

    tab.type("Try another total", "1110")
    tab.type("Try another total", "1060")
    expect offered(tab) == "2 steps for $150"
    tab.type("Try another total", "1110")
    tab.click("Make it the total")
    expect offered(tab) == "3 steps for $210"
  })
}

test "on a phone, the button is just under the funding line, and takes a tap" {
  play(() => {
    town = stranded_city().town
    tab = town.director.open_tab("/")
    tab.resize(320, 640)
    (line, target) = (tab.bounding_box(css(".funding-line")), tab.bounding_box(button))
    expect line.y < target.y < line.y + 100.0 and target.width == line.width
    expect not tab.overflows_horizontally(css("html"))
    tab.tap(button)
    expect listed(tab) == "Mowing Potholes Weekdays Pool Saturdays | Paving Sundays"
    tab.tap("Undo")
    expect town.ranked_titles() == stranded_ranking
  })
}

// ## Scenarios and adoption

fn shown_to_heads(city: City) -> List<LadderPage> {
  city.offices("prl")
    .map(it => it.head.send(Server.ladders.one(it.id.budget_id, it.id.department_id)))
}

test "a press in a scenario changes only that one, and what publishing replaced has no button" {
  set_time_limit(2m)
  play(() => {
    city = stranded_city()
    (town, cut) = (city.town, copy_of(city.town, none, "Cut"))
    (other, first, shown) = (copy_of(town, none, "Other"), town.board(), shown_to_heads(city))
    town.set_total(950, plan: cut)
    tab = open_scenario(town, cut)
    expect offered(tab) == "1 step for $50"
    tab.click(button)
    expect town.ranked_titles(cut) == "Mowing Potholes Weekdays Saturdays Paving Pool Sundays"
    expect town.board() == first and town.board(other) == first
    expect shown_to_heads(city) == shown
    expect offered(town.director.open_tab("/")) == "2 steps for $150"

    make_live(town, cut)
    kept = open_scenario(town, replaced_in(town))
    expect left_over(kept) == "$160" and offered(kept) is none
    expect offered(open_scenario(town, copy_of(town, replaced_in(town), "Old")))
      == "2 steps for $150"
  })
}

test "an adopted budget has no offer, though a scenario that's copied from it has" {
  play(() => {
    town = stranded_city().town
    town.adopt()
    (adopted, live) = (town.board(), town.director.open_tab("/"))
    expect left_over(live) == "$160" and offered(live) is none

    later = copy_of(town, none, "Later")
    tab = open_scenario(town, later)
    expect offered(tab) == "2 steps for $150"
    tab.click(button)
    expect town.ranked_titles(later) == "Mowing Potholes Weekdays Pool Saturdays Paving Sundays"
    expect town.board() == adopted
  })
}

// ## Stale views and slow networks

type Overtaker = new_total | moved_step | changed_ladder

test "a press that another change overtakes is refused, and moves nothing" {
  play(() => {
    city = stranded_city()
    (eves, tab) = (city.town.run_by_eve(), city.town.director.open_tab("/"))
    tab.set_network(:late_request(5s), only: "/_calls/ranking/arrange")
    tab.click(button)
    expected = match each(Overtaker.new_total, :moved_step, :changed_ladder) {
      :new_total => {
        eves.set_total(1_061)
        "Mowing Potholes Weekdays | Paving Pool Saturdays Sundays"
      }
      :moved_step => {
        eves.rank("prlrlpl")
        "Mowing Potholes Weekdays | Paving Saturdays Pool Sundays"
      }
      :changed_ladder => {
        write(city.parks.head, city.parks.id, steps_of([("Mowing", 300), ("Pool", 101)]))
        "Potholes Weekdays Paving Saturdays Sundays |"
      }
    }

    overtaken = city.town.board()
    expect becomes_true(20s, () => tab.has_text(css("body"), "so that wasn't saved"))
    expect not tab.is_visible("Undo")
    wait(10s)
    expect city.town.board() == overtaken and listed(tab) == expected
  })
}

test "a press on top of a move that's still being saved is saved once, whatever the network does" {
  play(() => {
    town = stranded_city().town
    tab = town.director.open_tab("/")
    tab.set_network(each(:late_request(3s), :lost_request(1), :lost_reply(1)))
    choose(tab, "Pool (Parks)", "Move to the bottom")
    expect offered(tab) == "2 steps for $110"
    tab.click(button)
    expect offered(tab) is none
    wait(45s)
    expect town.ranked_titles() == "Mowing Potholes Weekdays Saturdays Sundays Paving Pool"
    expect left_over(tab) == "$50" and offered(tab) is none
  })
}
