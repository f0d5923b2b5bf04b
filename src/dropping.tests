// What the ranking's page says about a step that has been moved.
import test_tabs { BrowserTab, css }
import server/scenarios { checkpoint }
import ./main { play }
import ./helpers/city { stranded_city }
import ./helpers/pages { choose, listed }

with scenarios, test_tabs

const first_listing = "Mowing Potholes Weekdays | Paving Pool Saturdays Sundays"
const about_the_line = "The funding line falls where the money runs out."
const about_the_ladder = "A department's steps stay in the order of its ladder."

// Lifts a step by the keyboard, presses the arrow keys and drops it. Returns what the page says.
fn drop(tab: BrowserTab, step: Str, keys: [Str]) -> List<Text> {
  tab.reload()
  tab.press_in("Move {step}", "space")
  for key in keys { tab.press(key) }
  tab.press("space")
  tab.texts(css("[data-kind]")).map(toast => "{toast.cut('.').0}.")  // less its buttons
}

test "a step that's dropped just across the line stays, and the page says why" {
  set_time_limit(2m)
  play(() => {
    tab = stranded_city().town.director.open_tab("/")
    since = checkpoint()
    expect drop(tab, "Paving (Roads)", ["left", "down", "down", "down"]) == [about_the_line]
    expect listed(tab) == first_listing
    expect drop(tab, "Weekdays (Library)", ["right", "up", "up"]) == [about_the_line]
    expect listed(tab) == first_listing
    expect drop(tab, "Sundays (Library)", ["up"]) == [about_the_ladder]
    expect listed(tab) == first_listing and not since.was_logged("/_calls/ranking/arrange")
  })
}

test "a step that stays in its place isn't said to have moved too" {
  set_time_limit(2m)
  play(() => {
    tab = stranded_city().town.director.open_tab("/")
    choose(tab, "Pool (Parks)", "Move to the top")
    expect listed(tab) == "Mowing Pool Potholes Weekdays | Paving Saturdays Sundays"
    expect not tab.screen().contains("moved too")
    expect tab.is_visible("Pool stopped short, to keep its ladder in order.")
    tab.click("Undo")
    expect listed(tab) == first_listing
  })
}

// The city's ranking. The first three are funded.
const ranked: List<(Text, Text)> = [
  ("Mowing", "Parks"), ("Potholes", "Roads"), ("Weekdays", "Library"), ("Paving", "Roads"),
  ("Pool", "Parks"), ("Saturdays", "Library"), ("Sundays", "Library"),
]

test "wherever a step is dropped, what the page says about it is true" {
  set_time_limit(5m)
  from = each(0..ranked.size)
  play(() => {
    city = stranded_city()
    tab = city.town.director.open_tab("/")
    ((title, department), was_funded) = (ranked[from], from < 3)
    funded_others = if was_funded { 2 } else { 3 }

    // There's a gap on each side of the line, and both stand for the same place.
    for gap in 0..=ranked.size {
      is_above = gap <= funded_others
      (to, index) = if is_above { (gap, gap) } else { (gap - 1, gap - 1 - funded_others) }
      var keys = List<Str>()
      if is_above != was_funded {
        keys.push(if is_above { "left" } else { "right" })
      }

      keys += List.filled(3, "up"[..]) + List.filled(index, "down"[..])

      since = checkpoint()
      said = drop(tab, "{title} ({department})", keys)
      passed = if to < from { ranked[to..from] } else { ranked[from + 1..to + 1] }
      is_moved = passed.any(step => step.1 != department)
      expect said.has(about_the_line) == (passed.is_empty() and is_above != was_funded)
      expect said.has(about_the_ladder) == (not passed.is_empty() and not is_moved)
      expect (listed(tab) != first_listing) == is_moved
      expect tab.is_visible("Undo") == (is_moved and passed.any(step => step.1 == department))
      expect since.was_logged("/_calls/ranking/arrange") == is_moved

      pushed = city.town.board().lines().count(line => {
        line.department == department
          and line.step.title != title
          and line.step.title != ranked[line.place].0
      })

      news: Text = "{pushed.with_noun("other step", "other steps")} of {department} moved too, to keep its ladder in order."
      expect said.first_where(it => it.contains("moved too"))
        == if pushed > 0 { some(news) } else { none }
      city.town.rank("prlrpll")
    }
  })
}
