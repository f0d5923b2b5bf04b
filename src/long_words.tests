// People paste links, and some languages have long words. Neither has a space to break a line at.
import calls { Edit }
import test_tabs { css }
import server/scenarios { TestClient }
import ../share/steps { Step }
import ./account
import ./main { play }
import ./state { LadderId }
import ./helpers/accounts { id_of }
import ./helpers/plans { copy_of }
import ./helpers/town {
  Town, add_budget, add_department, address_of, approve, new_town, parks_steps, submit,
}

const long_step = Step { id: 0, title: "t".repeat(80), amount: 900, buys: "b".repeat(1_000) }

test "no long word runs off a screen" with scenarios, test_tabs {
  set_time_limit(5m)
  play(() => {
    town = new_town()
    _ = town.ann.send(Server.account.rename(Edit.of("ann", "a".repeat(60))))
    budget_id = add_budget(town.director, "y".repeat(60), 500)
    [ranked, changed] = ["r", "c"].map(letter => {
      department_id = add_department(town.director, letter.repeat(60), id_of(town.director, "ann"))
      LadderId { budget_id, department_id }
    }) else never

    for id in [ranked, changed] {
      submit(town.ann, id, [long_step, Step { ..long_step, id: 1 }])
      approve(town.director, id)
    }

    submit(town.ann, changed, parks_steps())
    wordy = Town { ..town, budget_id, parks: ranked }
    wordy.rank("p")
    tried = copy_of(wordy, none, "s".repeat(60))
    wordy.set_total(1_000_000_000_000, plan: tried)
    screens: List<(TestClient, Text)> = [
      (town.director, "/budgets"),
      (town.director, "/budgets/{budget_id}/ranking"),
      (town.director, "/budgets/{budget_id}/ladders"),
      (town.director, "/budgets/{budget_id}/scenarios"),
      (town.director, "/budgets/{budget_id}/scenarios/{tried.scenario_id}"),
      (town.director, address_of(changed)),
      (town.director, "/departments"),
      (town.director, "/people"),
      (town.ann, address_of(ranked)),
      (town.ann, "{address_of(ranked)}/edit"),
    ]

    var too_wide = List<(Text, Int)>()
    for (person, address) in screens {
      tab = person.open_tab(address)
      for width in [1_280, 390] {
        tab.resize(width, 800)
        if tab.overflows_horizontally(css("html")) { too_wide.push((address, width)) }
      }

      tab.close()
    }

    expect too_wide.is_empty()
  })
}
