import calls { Seen }
import tasks
import server/scenarios { TestClient, kill, start }
import ./budgets { add_budget }
import ./city { first_ranking, ranked_city }
import ./main { play }
import ./state { LadderId }
import ./town { Town, new_town, reject, steps_of, write }

with scenarios

pub fn copy_of(town: Town, source: ScenarioId?, name: Name) -> ScenarioId {
  town.director.send(Server.scenario.add(town.budget_id, name, source?.scenario_id))
}

pub fn board_in(town: Town, id: ScenarioId) -> Board {
  town.director.send(Server.scenario.one(id)).board
}

pub fn titles_in(town: Town, id: ScenarioId) -> Text {
  board_in(town, id).lines().map(line => Text(line.step.title)).join(" ")
}

test "a scenario starts with the total, ranking and kept places of its source, and is saved" {
  play(() => {
    city = ranked_city()
    city.send_round("p")
    first = copy_of(city.town, none, "First")
    was = city.town.board()
    city.town.set_total(5)
    city.rank("lr")
    second = copy_of(city.town, first, "Second")
    kill()
    start([])
    expect was.lineup.out == [city.parks.id.department_id]
    expect board_in(city.town, first) == was and board_in(city.town, second) == was
  })
}

test "a ladder that's changed or returned leaves every scenario, even if it isn't ranked live" {
  play(() => {
    city = ranked_city()
    whole = copy_of(city.town, none, "Whole")
    city.rank("lp")
    short = copy_of(city.town, none, "Short")
    city.rank("l")
    write(city.parks.head, city.parks.id, city.parks.steps)
    expect titles_in(city.town, whole) == first_ranking

    if each(true, false) {
      reject(city.town.director, city.parks.id)
    } else {
      write(city.parks.head, city.parks.id, steps_of([("Goats", 5)]))
    }

    expect titles_in(city.town, whole) == "Potholes Weekdays Paving Saturdays"
    expect titles_in(city.town, short) == "Weekdays"
  })
}

test "a scenario belongs to one budget" {
  play(() => {
    city = ranked_city()
    cut = copy_of(city.town, none, "Cut")
    expect copy_of(city.town, none, each("cut", " CUT ")) fails e and e.field == "name"

    next_year = Town { ..city.town, budget_id: add_budget(city.town.director, "2029", 7) }
    expect board_in(next_year, copy_of(next_year, none, "Cut")).total == 7
    expect copy_of(next_year, cut, "Stray") fails e and e.kind is :not_found
    expect copy_of(Town { ..city.town, budget_id: "none" }, none, "Stray") fails e
      and e.kind is :not_found

    write(
      city.parks.head,
      LadderId { ..city.parks.id, budget_id: next_year.budget_id },
      city.parks.steps,
    )
    expect titles_in(city.town, cut) == first_ranking
  })
}

test "of twelve scenarios that are made at once, ten are kept" {
  play(() => {
    town = new_town()
    simulate(only: [], () => {
      replies = tasks.map_index(12, i => {
        town.director.post_call(Server.scenario.add(town.budget_id, Name("Option {i}"), none))
      })

      expect replies.count(reply => reply.status() == 200) == 10
      expect replies.count(reply => reply.contains("ten scenarios at most")) == 2
    })
  })
}

test "a budget's scenarios go when it's deleted" {
  play(() => {
    town = new_town()
    kept = copy_of(town, none, "Cut")
    mistake = Town { ..town, budget_id: add_budget(town.director, "2029", 7) }
    gone = copy_of(mistake, none, "Cut")
    town.director.send(Server.budgets.delete(Seen.of(town.director.send(Server.budgets.list())[0])))
    expect board_in(town, gone) fails e and e.message == "There's no such scenario."
    expect board_in(town, kept).total == 1_000
  })
}
