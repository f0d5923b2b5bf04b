// A lineup is a ranking with the turns of the ladders that have left it still in place. There's one
// for the whole budget, so it also knows the order among ladders that are out together.
import json { Json }
import ./turns { cut_at, places_of, ranked_count, rungs }

// `out` has the departments whose ladders have left.
pub data Lineup { turns: List<Text>, out: List<Text> = [] }

pub Lineup is Json  // A director's page is sent all of it.

pub fn Lineup.ranking(self) -> List<Text> { @turns.filter(id => not @out.has(id)) }

// Brings a lineup up to date with the ranking. A step that's out stays behind as many ranked steps
// as were ahead of it, counting only those that are ranked now.
pub fn Lineup.fitted_to(self, ranking: [Text]) -> Lineup {
  out = @out.filter(id => not ranking.has(id))
  var turns = List<Text>(), next = 0
  for rung in rungs(@turns) {
    if out.has(rung.department_id) {
      turns.push(rung.department_id)
    } else if rung.level < ranked_count(ranking, rung.department_id) {
      turns.push(ranking[next])
      next += 1
    }
  }

  Lineup { turns: turns + ranking[next..], out }
}

pub fn Lineup.after_leaving(self, department_id: Str) -> Lineup {
  Lineup { turns: @turns, out: @out + [Text(department_id)] }
}

// A ladder that's shorter now gives up its last places.
pub fn Lineup.after_putting_back(self, department_id: Str, step_count: Size) -> Lineup {
  turns = match places_of(@turns, department_id).get(step_count) {
    some(spare) => cut_at(@turns, spare)
    none => copy @turns
  }

  Lineup { turns, out: @out.filter(id => id != department_id) }
}
