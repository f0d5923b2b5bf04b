// What a page shows as its line is slid to other totals, and the real total changes under it.
import test_tabs { BrowserTab, css }
import server/scenarios { wait }
import ../share/funding { Total }
import ./main { play }
import ./state { ScenarioId }
import ./helpers/city { stranded_city }
import ./helpers/pages { figures, offered, open_scenario }
import ./helpers/plans { copy_of }
import ./helpers/town { Town }

with scenarios, test_tabs

// Dee has the page open, for live or for a scenario. Eve is the director of `town`.
data Desk { tab: BrowserTab, town: Town, scenario: ScenarioId? }

fn open_desk(is_scenario: Bool) -> Desk {
  dees = stranded_city().town
  town = dees.run_by_eve()
  if not is_scenario {
    return Desk { tab: dees.director.open_tab("/"), town, scenario: none }
  }

  cut = copy_of(dees, none, "Cut")
  Desk { tab: open_scenario(dees, cut), town, scenario: cut }
}

fn Desk.slide(self, total: Total) { @tab.type("Try another total", "{total}") }

// Eve does this, and it has reached Dee's page when this returns.
fn Desk.set_total(self, total: Total) {
  @town.set_total(total, plan: @scenario)
  wait(5s)
}

// What the page says that Dee is trying. She can only adopt or publish if there's nothing.
fn Desk.trial(self) -> Text? {
  said = @tab.texts(css(".trial strong"))
  expect @tab.is_enabled(if @scenario is none { "Adopt" } else { "Publish" }) == said.is_empty()
  expect @tab.is_visible("Make it the total") != said.is_empty()
  said.first().map(text => copy text)
}

test "a line that's slid back follows the real total, and one that's left elsewhere doesn't" {
  set_time_limit(2m)
  is_scenario = each(false, true)
  play(() => {
    desk = open_desk(is_scenario)
    desk.slide(900)
    desk.slide(1_060)
    desk.set_total(1_110)
    expect figures(desk.tab)[..3] == ["$1,110", "$900", "$210"] and desk.trial() is none
    expect offered(desk.tab) == "3 steps for $210"

    desk.set_total(1_060)
    desk.slide(900)
    desk.set_total(1_110)
    expect desk.trial() == "You're trying $900 in place of $1,110."
  })
}

test "a trial is over once the real total has met it" {
  set_time_limit(2m)
  is_scenario = each(false, true)
  play(() => {
    desk = open_desk(is_scenario)
    desk.slide(1_110)
    desk.set_total(1_110)
    desk.set_total(950)
    expect figures(desk.tab)[..3] == ["$950", "$900", "$50"] and desk.trial() is none
  })
}

test "opening the form for the total ends a trial, even if it's canceled" {
  set_time_limit(2m)
  (is_scenario, opener, available, left_over) =
    each((false, "Edit budget", "$1,060", "$160"), (true, "Edit scenario", "$950", "$50"))
  play(() => {
    desk = open_desk(is_scenario)
    if is_scenario { desk.set_total(950) }
    desk.slide(900)
    expect desk.trial() is not none
    desk.tab.click(opener)
    desk.tab.click("Cancel")
    expect figures(desk.tab)[..3] == [available, "$900", left_over] and desk.trial() is none
  })
}

type Move = slide(Choice) | set_total(Choice)
type Moves = List<Move> where 8 <= it.size <= 12

// There are few totals, so that the line and the real total often meet.
table Choice | total: Total | shown: Str {
  lower      | 900          | "$900"
  first      | 1_060        | "$1,060"
  higher     | 1_110        | "$1,110"
}

test "however the line and the total move, a trial lasts just until they meet" (
  is_scenario: Bool,
  moves: Moves,
) {
  set_time_limit(5m)
  play(() => {
    desk = open_desk(is_scenario)
    var real = Choice.first, line = Choice.first
    for move in moves {
      match move {
        :slide(choice) => {
          desk.slide(choice.total)
          line = choice
        }
        :set_total(choice) => {
          desk.set_total(choice.total)
          if line == real { line = choice }
          real = choice
        }
      }

      trying: Text = "You're trying {line.shown} in place of {real.shown}."
      expect figures(desk.tab)[0] == line.shown
      expect desk.trial() == if line == real { none } else { some(trying) }
    }
  })
}
