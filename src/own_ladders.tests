// Nobody accepts a ladder that they have ever written or handed in.
import test_tabs { css }
import server/scenarios { kill, start }
import ./main { play }
import ./state { LadderId }
import ./helpers/council { Council, mowing, new_council }
import ./helpers/town { add_budget, address_of, approve, look_at, reject, submit, write }

with scenarios, test_tabs

const refusal = "This ladder is your own, so another director has to accept it."

test "a director who once handed a ladder in can't accept it, however long ago that was" {
  set_time_limit(5m)
  play(() => {
    council = new_council()
    Council { town, dee, eve, ann, .. } = council
    write(ann.client, town.parks, mowing(100))
    council.name_head(dee, eve)
    submit(eve.client, town.parks, mowing(100))
    council.name_head(eve, ann)
    expect approve(eve.client, town.parks) fails e and e.message == refusal

    for amount in 1..=60 { submit(ann.client, town.parks, mowing(amount)) }
    kill()
    start([])
    expect approve(eve.client, town.parks) fails e and e.message == refusal
    approve(dee.client, town.parks)
    town.run_by(eve.client).rank("p")
    expect town.ranked_titles() == "Mowing"
  })
}

test "a director who once changed a draft can return it, and accept another budget's" {
  play(() => {
    council = new_council()
    Council { town, dee, eve, ann, .. } = council
    write(ann.client, town.parks, mowing(100))
    council.name_head(dee, eve)
    write(eve.client, town.parks, mowing(60))
    council.name_head(eve, ann)
    submit(ann.client, town.parks, mowing(60, title: "Cutting"))
    expect approve(eve.client, town.parks) fails e and e.message == refusal
    tab = eve.client.open_tab(address_of(town.parks))
    expect tab.is_visible(refusal) and tab.texts(css("form button")) == ["Return"]
    reject(eve.client, town.parks)

    next_year = LadderId { ..town.parks, budget_id: add_budget(dee.client, "2029", 1_000) }
    submit(ann.client, next_year, mowing(60))
    approve(eve.client, next_year)
  })
}

test "a director who only saved a ladder unchanged can accept it" {
  play(() => {
    council = new_council()
    Council { town, dee, eve, ann, .. } = council
    submit(ann.client, town.parks, mowing(100))
    council.name_head(dee, eve)
    write(eve.client, town.parks, mowing(100))
    council.name_head(eve, ann)
    expect look_at(eve.client, town.parks).may_accept
    approve(eve.client, town.parks)
  })
}
