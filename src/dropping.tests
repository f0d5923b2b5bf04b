// What the ranking's page says about a step that has been moved.
import test_tabs { BrowserTab, css }
import server/scenarios { checkpoint }
import ./city { stranded_city }
import ./main { play }
import ./ranking { listed }

with scenarios, test_tabs

const first_listing = "Mowing Potholes Weekdays | Paving Pool Saturdays Sundays"
const about_the_line = "The funding line falls where the money runs out."
const about_the_ladder = "A department's steps stay in the order of its ladder."

// Lifts a step by the keyboard, presses the arrow keys and drops it. Returns what the page says.
fn drop(tab: BrowserTab, step: Str, keys: [Str]) -> List<Text> {
  tab.reload()
  tab.press_in("Move {step}", "space")
  for key in keys { tab.press(key) }
  tab.press("space")
  tab.texts(css("[data-kind]")).map(toast => toast.replace(" Undo", "").replace(" ×", ""))
}

test "a step that's dropped just across the line stays, and the page says why" {
  play(() => {
    tab = stranded_city().town.director.open_tab("/")
    since = checkpoint()
    expect drop(tab, "Paving (Roads)", ["left", "down", "down", "down"]) == [about_the_line]
    expect listed(tab) == first_listing
    expect drop(tab, "Weekdays (Library)", ["right", "up", "up"]) == [about_the_line]
    expect listed(tab) == first_listing
    expect drop(tab, "Sundays (Library)", ["up"]) == [about_the_ladder]
    expect listed(tab) == first_listing and not since.was_logged("/_calls/ranking/arrange")
  })
}
