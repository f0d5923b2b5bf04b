// A ladder that left the ranking before there were lineups has only the numbers of its places.
import server/backend { User }
import ../share/lineup { Lineup }
import ./access
import ./state { LadderId, State }

data Departure { at: Moment, department_id: Text, places: List<Size> }

// Returns the budget's lineup, with those of such places that the user may see.
pub fn added_to_lineup(db: State, user: User, budget_id: Str) -> Lineup {
  spec saved = db.lineup(budget_id)
  claim result.includes(saved)

  var lineup = db.lineup(budget_id)
  var departures = List<Departure>()
  for (_, department_id) in db.ladders.all().under(budget_id).keys() {
    invariant every departure in departures { not saved.turns.has(departure.department_id) }

    if lineup.turns.has(department_id) { continue }
    departures.push(departure_of(db, user, LadderId { budget_id, department_id }) else continue)
  }

  // A ladder's numbers count the steps of those that left later, so those are added first.
  for departure in departures.sorted_by(it => it.at).reversed() {
    invariant lineup.includes(saved)

    lineup.out.push(departure.department_id)
    for place in departure.places {
      lineup.turns.insert(min(place, lineup.turns.size), departure.department_id)
    }
  }

  lineup
}

// A ladder's history only shows when it left until it's accepted again, so call this before that.
pub fn keep_if_out(edit db: State, user: User, id: LadderId) {
  if db.ranking(id.budget_id).has(id.department_id) or departure_of(db, user, id) is none { return }
  db.lineups.put(id.budget_id, added_to_lineup(db, user, id.budget_id))
}

fn departure_of(db: State, user: User, id: LadderId) -> Departure? {
  claim if result is some(found) { found.department_id == id.department_id }

  places = access.former_places(db, user, id)
  if places.is_empty() { return none }

  // It left with the event that followed an acceptance. Failing that, go by the page's oldest.
  events = access.history(db, user, id, "").items
  for i, event in events {
    if events.get(i + 1)?.status is none | some(:accepted) {
      return Departure { at: event.at, department_id: id.department_id, places }
    }
  }

  none
}
