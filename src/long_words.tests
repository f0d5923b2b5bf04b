// People paste links, and some languages have long words. Neither has a space to break a line at.
import test_tabs { css }
import server/scenarios
import ../share/steps { Step }
import ./main { play }
import ./town { address_of, approve, new_town, parks_steps, submit }

const long_step = Step { id: 0, title: "t".repeat(80), amount: 900, buys: "b".repeat(1_000) }

test "a long word in a ladder's changes doesn't run off the screen" with scenarios, test_tabs {
  play(() => {
    town = new_town()
    submit(town.ann, town.parks, [long_step])
    approve(town.director, town.parks)
    submit(town.ann, town.parks, parks_steps())
    expect not town.director.open_tab(address_of(town.parks)).overflows_horizontally(css("html"))
  })
}
