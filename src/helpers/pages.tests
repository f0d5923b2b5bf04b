// Reads what a page shows, and presses what's on it.
import test_tabs { BrowserTab, css }
import ../state { ScenarioId }
import ./city { Office }
import ./town { Town }

pub fn open_scenario(town: Town, id: ScenarioId) -> BrowserTab {
  town.director.open_tab("/budgets/{id.budget_id}/scenarios/{id.scenario_id}")
}

// Types one step into the ladder's form.
pub fn fill_in(tab: BrowserTab, level: Str, title: Str, amount: Str) {
  tab.type("{level}: name", title)
  tab.type("{level}: amount", amount)
  tab.type("{level}: what it buys", "{title} for a year.")
}

// The large figures at the top of a screen.
pub fn figures(tab: BrowserTab) -> List<Text> { tab.texts(css(".stats dt + dd")) }

// The steps' names from top to bottom, with a | for the funding line.
pub fn listed(tab: BrowserTab) -> Text {
  tab.texts(css(".line .title, .funding-line strong")).join(" ").replace("Funding line", "|")
}

pub fn choose(tab: BrowserTab, step: Str, option: Str) {
  tab.click("Options for {step}")
  tab.click(option)
}

// What the page says that "Use what's left" would fund, or none if there's no such button.
pub fn offered(tab: BrowserTab) -> Text? {
  said = tab.texts(css(".leftover > span"))
  expect said.size == tab.count(css("button", text: "Use what's left"))
  said.first().map(text => text.replace("Enough is left to fund ", "").replace(".", ""))
}

// The places that each offer to put a ladder back names.
pub fn offers(tab: BrowserTab, within: Str = ".waiting") -> List<Text> {
  tab.texts(css("{within} .link")).map(offer => offer.replace("Put the ladder back at ", ""))
}

// Presses a department's offer, and returns the places that it named.
pub fn put_back(tab: BrowserTab, office: Office) -> Text {
  tab.reload()
  row = tab.texts(css(".waiting small:first-child")).find(office.name) else panic("isn't waiting")
  item = ".waiting li:nth-child({row + 1})"
  [places] = offers(tab, within: item) else panic("has no offer")
  tab.click(css("{item} .link"))
  places
}

// Each gain and loss inside `within`, as its name, department and amount.
pub fn shift_in(tab: BrowserTab, within: Str) -> (List<Text>, List<Text>) {
  (listed_in(tab, "{within} .gains"), listed_in(tab, "{within} .losses"))
}

fn listed_in(tab: BrowserTab, list: Str) -> List<Text> {
  parts = tab.texts(css("{list} li :is(div > span, small, .number)"))
  parts.chunks(3).map(it => it.join(", "))
}
