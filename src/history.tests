import calls { Edit, Seen }
import server/scenarios
import ../share/funding { Amount }
import ./ladders
import ./main { play }
import ./town { Town, new_town, steps_of }

with scenarios

// In each round Ann changes her ladder and hands it in, with a note that begins with its number.
fn hand_in_rounds(town: Town, first: Int, last: Int, padding: Str = "") {
  for round in first..=last {
    was = if round == 1 { [] } else { steps_of([("Mowing", Amount(round - 1))]) }
    change = Edit.of(was, steps_of([("Mowing", Amount(round))]))
    _ = town.ann.send(Server.ladders.save(town.parks, change))
    town.ann.send(Server.ladders.hand_in(town.parks, Seen.of(2 * round - 1), "{round}{padding}"))
  }
}

test "a ladder's page doesn't carry all of a long history" {
  play(() => {
    town = new_town()
    hand_in_rounds(town, 1, 200, padding: ".".repeat(990))
    reply = town.director.post_call(Server.ladders.one(town.budget_id, town.parks.department_id))
    expect reply.status() == 200 and reply.body.size < 100_000
  })
}
