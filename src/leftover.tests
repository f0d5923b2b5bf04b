// "Use what's left" is a button on the page, which saves as any other move does.
import test_tabs { BrowserTab, css }
import server/scenarios { checkpoint, wait }
import ./city { City, ranked_city }
import ./main { play }
import ./ranking { choose, listed }
import ./town { figures, steps_of }

with scenarios, test_tabs

const button = "Use what's left"
const first_ranking = "Mowing Potholes Weekdays Paving Pool Saturdays Sundays"

// The first three steps take $900 of the $1,060, and Paving doesn't fit.
fn stranded_city() -> City {
  city = ranked_city()
  city.accept(city.library, steps_of([("Weekdays", 200), ("Saturdays", 50), ("Sundays", 60)]))
  city.rank("prlrpll")
  city.town.set_total(1_060)
  city
}

// What the page says that the button would fund, or none if there's no button.
fn offered(tab: BrowserTab) -> Text? {
  said = tab.texts(css(".leftover > span"))
  expect said.size == tab.count(css("button", text: button))
  said.first().map(text => text.replace("Enough is left to fund ", "").replace(".", ""))
}

fn left_over(tab: BrowserTab) -> Text { figures(tab)[2] }

test "a press funds the steps that were offered, sends no mail, and can be undone" {
  play(() => {
    city = stranded_city()
    (town, tab) = (city.town, city.town.director.open_tab("/"))
    wait(1m)
    expect offered(tab) == "2 steps for $150" and town.ranked_titles() == first_ranking
    expect city.roads.shortfall() == 90

    since = checkpoint()
    tab.click(button)
    expect listed(tab) == "Mowing Potholes Weekdays Pool Saturdays | Paving Sundays"
    expect figures(tab) == ["$1,060", "$1,050", "$10", "$240"] and offered(tab) is none
    expect tab.is_visible("Moved up 2 steps for $150.")
    expect town.ann.open_tab("/").texts(css(".verdict"))
      == ["Funded · ranked 1", "Funded · ranked 4"]
    expect city.roads.shortfall() == 240 and city.library.shortfall() == 300

    tab.click("Undo")
    wait(1m)
    expect offered(tab) == "2 steps for $150" and town.ranked_titles() == first_ranking
    expect since.outgoing_calls("MAIL").is_empty()
  })
}

test "the offer follows the ranking, though later steps would spend more" {
  play(() => {
    town = stranded_city().town
    town.set_total(1_010)
    tab = town.director.open_tab("/")
    expect offered(tab) == "1 step for $100"
    tab.click(button)
    expect listed(tab) == "Mowing Potholes Weekdays Pool | Paving Saturdays Sundays"
    expect left_over(tab) == "$10"
  })
}

test "a step that takes exactly what's left is offered" {
  play(() => {
    town = stranded_city().town
    town.set_total(950)
    tab = town.director.open_tab("/")
    expect offered(tab) == "1 step for $50"
    tab.click(button)
    expect listed(tab) == "Mowing Potholes Weekdays Saturdays | Paving Pool Sundays"
    expect left_over(tab) == "$0"
  })
}

test "there's no offer if no step fits, or every one is funded" {
  play(() => {
    town = stranded_city().town
    town.set_total(each(949, 1_360))
    tab = town.director.open_tab("/")
    expect tab.is_visible("Funding line") and offered(tab) is none
  })
}

test "a step that waits to be ranked isn't offered" {
  play(() => {
    town = stranded_city().town
    town.set_total(1_110)
    tab = town.director.open_tab("/")
    expect offered(tab) == "3 steps for $210"
    choose(tab, "Sundays (Library)", "Take out of the ranking")
    expect offered(tab) == "2 steps for $150"
    tab.click(button)
    expect listed(tab) == "Mowing Potholes Weekdays Pool Saturdays | Paving"
    expect left_over(tab) == "$60" and offered(tab) is none
    expect tab.texts(css(".waiting strong")) == ["Sundays"]
  })
}

test "with nothing funded, the steps go to the top, but none without its ladder's earlier ones" {
  play(() => {
    town = stranded_city().town
    town.set_total(299)
    tab = town.director.open_tab("/")
    expect offered(tab) == "2 steps for $250"
    tab.click(button)
    expect listed(tab) == "Weekdays Saturdays | Mowing Potholes Paving Pool Sundays"

    // Now no minimum fits, so Saturdays, Sundays and Pool can't be funded either.
    town.set_total(199)
    tab.reload()
    expect left_over(tab) == "$199" and offered(tab) is none
  })
}

test "there's no offer while another total is being tried" {
  play(() => {
    tab = stranded_city().town.director.open_tab("/")
    tab.type("Try another total", "1110")
    expect left_over(tab) == "$210" and offered(tab) is none
    tab.click("Put the line back")
    expect offered(tab) == "2 steps for $150"

    tab.type("Try another total", "1110")
    tab.type("Try another total", "1060")
    expect offered(tab) == "2 steps for $150"
    tab.type("Try another total", "1110")
    tab.click("Make it the total")
    expect offered(tab) == "3 steps for $210"
  })
}

test "on a phone, the button is just under the funding line, and takes a tap" {
  play(() => {
    town = stranded_city().town
    tab = town.director.open_tab("/")
    tab.resize(320, 640)
    (line, target) = (tab.bounding_box(css(".funding-line")), tab.bounding_box(button))
    expect line.y < target.y < line.y + 100.0 and target.width == line.width
    expect not tab.overflows_horizontally(css("html"))
    tab.tap(button)
    expect listed(tab) == "Mowing Potholes Weekdays Pool Saturdays | Paving Sundays"
    tab.tap("Undo")
    expect town.ranked_titles() == first_ranking
  })
}
