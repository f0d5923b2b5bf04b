import system
import test_tabs
import server/backend { fake_user }
import server/private_rows { Private }
import server/rules
import server/saved_state
import server/scenarios { kill, start, stored_rows, wait }
import ../share/turns { places_of }
import ./main { scene_settings }
import ./putting_back { City, first_ranking, put_back, ranked_city }
import ./state { database, Department, Event, Ladder, Name, Status }
import ./town { approve, reject, steps_of, submit, write }

// Saves what a release without lineups did for one of Ann's ladders that was returned.
fn add_returned(edit db: State, id: Name, after: Duration, former_places: List<Size>) {
  steps = steps_of([("Staff", 300), ("Tools", 100)])
  db.departments.put(id, Department { name: id, head_id: "ann", color: 0 })
  db.ladders.put(("2028", id), Private(id, Ladder {
    steps,
    status: :returned,
    author_id: "ann",
    former_places,
  }))

  for (status, since) in [(Status.accepted, 0s), (Status.returned, after)] {
    event = Event { status, user_id: "dee", at: Moment.epoch() + since, note: none }
    db.history.put(("2028", id, status.name), Private(id, event))
  }
}

// The lineup's turns, and then who is out.
fn spelled(db: State) -> Text {
  lineup = added_to_lineup(db, fake_user("ann"), "2028")
  "{lineup.turns.join("")} {lineup.out.sorted().join("")}"
}

test "ladders that were out together get their order back, whichever left first" {
  var db = State {}
  db.rankings.put("2028", ["l", "l"])
  add_returned(edit db, "p", 1h, [0, 3])
  add_returned(edit db, "r", 2h, [0, 2])
  expect spelled(db) == "prlprl pr"

  add_returned(edit db, "r", 1h, [1, 4])
  add_returned(edit db, "p", 2h, [0, 2])
  expect spelled(db) == "prlprl pr"
}

test "places beyond the end become the last ones" {
  var db = State {}
  db.rankings.put("2028", ["l"])
  add_returned(edit db, "p", 1h, [0, 9])
  expect spelled(db) == "plp p"
}

test "a ladder isn't added if it's in the lineup already, or was never ranked" {
  var db = State {}
  db.rankings.put("2028", ["l"])
  db.lineups.put("2028", Lineup { turns: ["l", "p"], out: ["p"] })
  add_returned(edit db, "p", 1h, [0, 1])
  add_returned(edit db, "r", 2h, [])
  expect spelled(db) == "lp p"
}

// ## Through the server

// Gives the first department's ladder the numbers of its places in this ranking, as a release
// without lineups did when it left.
fn save_numbered_places(ranking: [Text]) {
  id = ranking[0]
  with saved_state.Store = database.open(state.store_options) {
    database.change(rules.no_caller(), (db, _) => {
      key = (db.budgets.all().keys()[0], id)
      stored = db.ladders.get(key) else never
      var ladder = (stored.read(private_rows.read_as(id)) else never).with_status(:draft)
      ladder.former_places = places_of(ranking, id)
      db.ladders.put(key, Private(id, ladder))
    })
  }
}

// This is the server, unless it's started with a ranking that a ladder has left.
fn either_release() -> u8 {
  ranking = Env.get("FORMER_RANKING") else ""
  if ranking.is_empty() { return main.main() }
  save_numbered_places(ranking.split(',').list().map(id => Text(id))) catch e { panic("{e}") }
  0
}

// Plays a scene in which the ladders at the top of the ranking left under the earlier release, and
// are still drafts.
fn play_after_upgrade(leaving: Str, scene: fn(City)) {
  scenarios.run(either_release, settings: scene_settings(), () => {
    city = ranked_city()
    var letters = "prlprl", rankings = List<List<Text>>()
    for i, office in city.offices(leaving) {
      rankings.push(city.town.board().turns)
      letters = letters.replace(leaving[i..i + 1], "")
      city.rank(letters)  // Taking it out by hand saves no lineup.
      write(office.head, office.id, steps_of([("Less", 1)]))
    }

    // This comes last, since the server would turn the numbers into a lineup at its next ranking.
    for ranking in rankings {
      kill()
      start(["FORMER_RANKING={ranking.join(",")}"])
      wait(1s)
      start(["FORMER_RANKING="])
    }

    expect stored_rows("lineups").is_empty()
    scene(city)
  })
}

// Pool's number was 4, but only Mowing and Weekdays are left of the steps that were ahead of it.
test "numbered places are saved as a lineup before the ranking changes" with scenarios, test_tabs {
  play_after_upgrade("p", city => {
    expect city.town.ranked_titles() == "Potholes Weekdays Paving Saturdays"
    city.rank("ll")
    city.accept(city.parks, city.parks.steps)
    expect put_back(city.town.director.open_tab("/"), city.parks) == "1, 3"
    expect city.town.ranked_titles() == "Mowing Weekdays Pool Saturdays"
  })
}

test "a ladder gets its numbered places back, whatever the status of the others that are out"
    with scenarios, test_tabs {
  set_time_limit(5m)
  returning = each("prl", "plr", "rpl", "rlp", "lpr", "lrp")
  status = each(Status.draft, Status.handed_in, Status.returned, Status.accepted)
  play_after_upgrade("prl", city => {
    for office in city.offices("prl") {
      if status != :draft { submit(office.head, office.id, steps_of([("Less", 1)])) }
      if status == :returned { reject(city.town.director, office.id) }
      if status == :accepted { approve(city.town.director, office.id) }
    }

    tab = city.town.director.open_tab("/")
    for office in city.offices(returning) {
      city.accept(office, office.steps)
      _ = put_back(tab, office)
    }

    expect city.town.ranked_titles() == first_ranking
  })
}

test "ladders that left under either release come back in order" with scenarios, test_tabs {
  set_time_limit(5m)
  returning = each("prl", "plr", "rpl", "rlp", "lpr", "lrp")
  play_after_upgrade("pr", city => {
    for office in city.offices("pr") { city.accept(office, office.steps) }
    city.send_round("l")
    tab = city.town.director.open_tab("/")
    for office in city.offices(returning) { _ = put_back(tab, office) }
    expect city.town.ranked_titles() == first_ranking
  })
}
