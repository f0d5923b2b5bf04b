import calls { Edit, Seen }
import test_tabs { css }
import server/scenarios { becomes_true }
import ../share/funding { Amount }
import ./ladders
import ./main { play }
import ./helpers/town { Town, address_of, new_town, steps_of }

with scenarios

// In each round Ann changes her ladder and hands it in, with a note that begins with its number.
fn hand_in_rounds(town: Town, count: Int, padding: Str = "") {
  for round in 1..=count {
    was = if round == 1 { [] } else { steps_of([("Mowing", Amount(round - 1))]) }
    change = Edit.of(was, steps_of([("Mowing", Amount(round))]))
    _ = town.ann.send(Server.ladders.save(town.parks, change))
    town.ann.send(Server.ladders.hand_in(town.parks, Seen.of(2 * round - 1), "{round}{padding}"))
  }
}

test "a ladder's page doesn't carry all of a long history" {
  play(() => {
    town = new_town()
    hand_in_rounds(town, 200, padding: ".".repeat(990))
    reply = town.director.post_call(Server.ladders.one(town.budget_id, town.parks.department_id))
    expect reply.status() == 200 and reply.body.size < 100_000
  })
}

test "every note of a long history can be read, a page at a time" with test_tabs {
  play(() => {
    town = new_town()
    hand_in_rounds(town, 60)
    tab = town.director.open_tab(address_of(town.parks))
    var notes = tab.texts(css("blockquote"))
    for _ in 0..2 {
      tab.click("Earlier")
      notes += tab.texts(css("blockquote"))
    }

    expect notes == List.filled_by(60, i => "{60 - i}") and tab.is_disabled("Earlier")
    tab.click("Latest")
    expect tab.texts(css("blockquote")) == notes[..25]
    expect town.bo.send(Server.ladders.earlier_events(town.parks, "")) fails e
      and e.kind is :not_found
  })
}

test "the marks on an earlier page follow a change of head" with test_tabs {
  play(() => {
    town = new_town()
    hand_in_rounds(town, 30)
    tab = town.director.open_tab(address_of(town.parks))
    tab.click("Earlier")
    expect tab.count(css(".history li")) == 9 and tab.count(css(".history .badge")) == 0
    town.change_parks(parks => { parks.head_id = none })
    expect becomes_true(15s, () => tab.count(css(".history .badge")) == 9)
  })
}
