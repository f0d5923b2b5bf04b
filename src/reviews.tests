import test_tabs { css }
import server/scenarios { becomes_true }
import ../share/steps { Step }
import ./main { play }
import ./helpers/accounts { invited }
import ./helpers/town {
  Town, add_department, address_of, approve, look_at, new_town, parks_steps, reject, roads_steps,
  seen_by, submit, write,
}

with scenarios

test "a ladder is returned, handed in again and accepted, with notes" with test_tabs {
  play(() => {
    Town { director, ann, parks, .. } = new_town()
    submit(ann, parks, parks_steps())
    office = director.open_tab(address_of(parks))
    office.click("Return")
    expect office.is_visible("Tell the head what has to change.")
    office.type("Note to the head", "Why a pool?")
    office.click("Return")

    tab = ann.open_tab("/")
    expect tab.is_visible("Returned") and not tab.is_visible("Accept")
    tab.type("Note to the director (optional)", "It gets hot.")
    tab.click("Hand in")
    office.reload()
    office.click("Accept")
    expect becomes_true(15s, () => tab.is_visible("Accepted"))
    expect tab.texts(css(".history p")) == [
      "Finance director accepted it",
      "ann handed it in",
      "Finance director returned it",
      "ann handed it in",
    ]
    expect tab.texts(css("blockquote")) == ["It gets hot.", "Why a pool?"]
  })
}

test "a ladder isn't decided on if it has changed since the director saw it" {
  play(() => {
    Town { director, ann, parks, .. } = new_town()
    submit(ann, parks, parks_steps())
    seen = seen_by(director, parks)
    write(ann, parks, roads_steps())
    expect director.send(Server.reviews.accept(parks, seen, none)) fails e
      and e.message == "This ladder isn't handed in. Its head may be changing it."
    submit(ann, parks, roads_steps())
    expect director.send(Server.reviews.accept(parks, seen, none)) fails e
      and e.code == "changed_elsewhere"
    expect director.send(Server.reviews.send_back(parks, seen, "No.")) fails e
      and e.code == "changed_elsewhere"
  })
}

test "Accept is stopped once if the ladder was replaced while it was on the screen" with test_tabs {
  play(() => {
    Town { director, ann, parks, .. } = new_town()
    submit(ann, parks, parks_steps())
    office = director.open_tab(address_of(parks))
    write(ann, parks, roads_steps())
    expect becomes_true(15s, () => office.is_visible("Draft"))
    submit(ann, parks, roads_steps())
    expect becomes_true(15s, () => office.is_visible("Potholes"))
    office.click("Accept")
    expect look_at(ann, parks).status == :handed_in
    office.click("Accept")
    expect look_at(ann, parks).status == :accepted
  })
}

test "a head can't decide on their ladder, and a director can't decide twice" {
  play(() => {
    Town { director, ann, parks, .. } = new_town()
    submit(ann, parks, parks_steps())
    expect not look_at(ann, parks).may_accept and not look_at(ann, parks).may_send_back
    expect approve(ann, parks) fails e and e.kind is :forbidden
    expect reject(ann, parks) fails e and e.kind is :forbidden

    approve(director, parks)
    expect approve(director, parks) fails e
      and e.message == "This ladder has already been accepted."
    expect submit(ann, parks, parks_steps()) fails e
      and e.message == "This ladder has already been handed in."
    reject(director, parks)
    expect approve(director, parks) fails e and e.message.contains("has been returned")
  })
}

test "a director who heads a department needs another to accept its ladder" {
  play(() => {
    (town, (eve, eve_id)) = (new_town(), invited("eve", :director))
    finance = LadderId {
      budget_id: town.budget_id,
      department_id: add_department(town.director, "Finance", eve_id),
    }

    submit(eve, finance, roads_steps())
    expect not look_at(eve, finance).may_accept
    expect approve(eve, finance) fails e
      and e.message == "This ladder is your own, so another director has to accept it."
    approve(town.director, finance)
  })
}

test "a director who takes over a department needs another to accept the ladder that it had"
    with test_tabs {
  play(() => {
    (town, (eve, eve_id)) = (new_town(), invited("eve", :director))
    submit(town.ann, town.parks, parks_steps())
    town.change_parks(parks => { parks.head_id = eve_id })
    reject(town.director, town.parks)
    tab = eve.open_tab(address_of(town.parks))
    tab.click("Hand in")
    expect approve(eve, town.parks) fails e and e.kind is :forbidden
    expect tab.has_text(css("form"), "another director has to accept it")
      and not tab.is_visible("Accept")
    approve(town.director, town.parks)
  })
}

test "a director sees all that has changed since their last decision" with test_tabs {
  play(() => {
    Town { director, ann, parks, .. } = new_town()
    [mowing, pool, flowers] = parks_steps() else never
    submit(ann, parks, [mowing, pool, flowers, Step { ..pool, id: 3, title: "Statue" }])
    reject(director, parks)
    write(ann, parks, [mowing])
    submit(ann, parks, [
      Step { ..mowing, amount: 280 },
      Step { ..flowers, title: "Roses", buys: "Red ones." },
      pool,
      Step { ..flowers, id: 4, title: "Bench" },
    ])

    expect director.open_tab(address_of(parks)).texts(css(".changes li")) == [
      "“Mowing” went from $300 to $280.",
      "“Roses” was called “Flowers”.",
      "“Roses” used to say: Flowers for a year.",
      "“Bench” was added, at $20.",
      "“Statue” was removed.",
      "The steps are in a new order.",
    ]
  })
}
