import server/backend { fake_user }
import server/private_rows { Private }
import ./state { Department, Event, Ladder, Name, Status }
import ./town { steps_of }

// Saves what a release without lineups did for one of Ann's ladders that was returned.
fn add_returned(edit db: State, id: Name, after: Duration, former_places: List<Size>) {
  steps = steps_of([("Staff", 300), ("Tools", 100)])
  db.departments.put(id, Department { name: id, head_id: "ann", color: 0 })
  db.ladders.put(("2028", id), Private(id, Ladder {
    steps,
    status: :returned,
    author_id: "ann",
    former_places,
  }))

  for (status, since) in [(Status.accepted, 0s), (Status.returned, after)] {
    event = Event { status, user_id: "dee", at: Moment.epoch() + since, note: none }
    db.history.put(("2028", id, status.name), Private(id, event))
  }
}

// The lineup's turns, and then who is out.
fn spelled(db: State) -> Text {
  lineup = added_to_lineup(db, fake_user("ann"), "2028")
  "{lineup.turns.join("")} {lineup.out.sorted().join("")}"
}

test "ladders that were out together get their order back, whichever left first" {
  var db = State {}
  db.rankings.put("2028", ["l", "l"])
  add_returned(edit db, "p", 1h, [0, 3])
  add_returned(edit db, "r", 2h, [0, 2])
  expect spelled(db) == "prlprl pr"

  add_returned(edit db, "r", 1h, [1, 4])
  add_returned(edit db, "p", 2h, [0, 2])
  expect spelled(db) == "prlprl pr"
}

test "places beyond the end become the last ones" {
  var db = State {}
  db.rankings.put("2028", ["l"])
  add_returned(edit db, "p", 1h, [0, 9])
  expect spelled(db) == "plp p"
}

test "a ladder isn't added if it's in the lineup already, or was never ranked" {
  var db = State {}
  db.rankings.put("2028", ["l"])
  db.lineups.put("2028", Lineup { turns: ["l", "p"], out: ["p"] })
  add_returned(edit db, "p", 1h, [0, 1])
  add_returned(edit db, "r", 2h, [])
  expect spelled(db) == "lp p"
}
