import test_tabs { BrowserTab, css }
import server/scenarios { becomes_true }
import ./main { play }
import ./helpers/pages { figures }
import ./helpers/town { accepted_town, ranked_town }

with scenarios

fn verdicts(tab: BrowserTab) -> List<Text> { tab.texts(css(".verdict")) }

test "each head sees what's funded, and what would reach their next step" with test_tabs {
  play(() => {
    town = ranked_town()
    (parks, roads) = (town.ann.open_tab("/"), town.bo.open_tab("/"))
    expect verdicts(roads) == ["Funded · ranked 2", "Not funded · ranked 4"]
    expect figures(roads) == ["$400", "$580", "$400", "$130"]

    // Flowers cost $20 and $50 is left over, but Paving has to be paid for first.
    expect verdicts(parks) == ["Funded · ranked 1", "Funded · ranked 3", "Not funded · ranked 5"]
    expect figures(parks) == ["$300", "$570", "$550", "$150"]
    expect parks.is_visible("2 of 3 steps")
      and parks.is_visible("More in the budget would fund “Flowers”")
    expect parks.texts(css(".cutoff + div h3")) == ["Flowers"]
    expect parks.texts(css(".unfunded h3")) == ["Flowers"]

    town.set_total(1_149)
    expect becomes_true(15s, () => figures(parks) == ["$300", "$570", "$550", "$1"])
    town.set_total(1_150)
    expect becomes_true(15s, () => figures(parks) == ["$300", "$570", "$570", "Nothing"])
  })
}

test "no amount is promised for a step that isn't ranked" with test_tabs {
  play(() => {
    town = accepted_town()
    town.rank("r")
    tab = town.bo.open_tab("/")
    expect verdicts(tab) == ["Funded · ranked 1", "Not ranked"]
    expect figures(tab) == ["$400", "$580", "$400", "Not ranked"]
  })
}

test "a head is warned that a change costs their funding, which goes to the next in line"
    with test_tabs {
  play(() => {
    town = ranked_town()
    (parks, roads) = (town.ann.open_tab("/"), town.bo.open_tab("/"))
    parks.click("Edit ladder")
    expect parks.has_text(css(".alert"), "out of the ranking")
    parks.type("Extra 1: amount", "200")
    parks.click("Save")
    expect parks.is_visible("Draft")
      and verdicts(parks).is_empty()
      and figures(parks) == ["$300", "$520"]
    expect becomes_true(15s, () => verdicts(roads) == ["Funded · ranked 1", "Funded · ranked 2"])
  })
}
