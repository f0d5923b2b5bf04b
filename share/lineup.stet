// A lineup is a ranking with the turns of the ladders that have left it still in place. There's one
// for the whole budget, so it also knows the order among ladders that are out together.
import json { Json }
import ./turns { cut_at, places_of, ranked_count, without }

// `out` has the departments whose ladders have left.
pub data Lineup { turns: List<Text>, out: List<Text> = [] }

pub Lineup is Json  // A director's page is sent all of it.

pub fn Lineup.ranking(self) -> List<Text> { all_but(@turns, @out) }

fn all_but(ids: [Text], others: [Text]) -> List<Text> {
  claim every id: Text { result.has(id) == (ids.has(id) and not others.has(id)) }

  ids.filter(id => not others.has(id))
}

// Says that nobody has rearranged the ranking: it's these turns, less the ladders that are still
// out.
pub spec fn Lineup.agrees_with(self, ranking: [Text]) -> Bool {
  ranking == all_but(@turns, all_but(@out, ranking))
}

// Brings a lineup up to date with the ranking. A step that's out stays behind as many ranked steps
// as were ahead of it, counting only those that are ranked now.
pub fn Lineup.fitted_to(self, ranking: [Text]) -> Lineup {
  claim result.ranking() == ranking
  claim every id: Text { result.out.has(id) == (@out.has(id) and not ranking.has(id)) }
  claim if @agrees_with(ranking) { result.turns == @turns }

  out = all_but(@out, ranking)
  var turns = List<Text>(), unmatched: List<Text> = ranking, next = 0
  for place, id in @turns {
    invariant 0 <= next and next + unmatched.size == ranking.size
    invariant all_but(turns, out) == ranking[..next]
    invariant if @agrees_with(ranking) { turns == @turns[..place] and unmatched == ranking[next..] }

    proof kept_turn_is_next(@turns, out, place)

    if out.has(id) {
      turns.push(id)
    } else if unmatched.find(id) is some(found) {
      // This step is still ranked, so its place goes to whichever is next in the ranking.
      unmatched.remove(found)
      turns.push(ranking[next])
      next += 1
    }
  }

  prove all_but(ranking[next..], out) == ranking[next..]
  Lineup { turns: turns + ranking[next..], out }
}

pub fn Lineup.after_leaving(self, department_id: Str) -> Lineup {
  claim result.turns == @turns
  claim every id: Text { result.out.has(id) == (@out.has(id) or id == department_id) }

  Lineup { turns: @turns, out: @out + [Text(department_id)] }
}

// A ladder that's shorter now gives up its last places.
pub fn Lineup.after_putting_back(self, department_id: Str, step_count: Size) -> Lineup {
  claim every id: Text { result.out.has(id) == (@out.has(id) and id != department_id) }
  claim without(result.turns, department_id) == without(@turns, department_id)
  claim ranked_count(result.turns, department_id)
    == min(step_count, ranked_count(@turns, department_id))
  claim if step_count >= ranked_count(@turns, department_id) { result.turns == @turns }

  turns = match places_of(@turns, department_id).get(step_count) {
    some(spare) => cut_at(@turns, spare)
    none => copy @turns
  }

  Lineup { turns, out: without(@out, department_id) }
}

// ## What a director can rely on

// Whatever has happened since a ladder left, putting it back only adds steps of its own.
pub proof fn putting_back_reorders_nothing(
  saved: Lineup,
  ranking: [Text],
  id: Text,
  step_count: Size,
) {
  require not ranking.has(id)

  spec fitted = saved.fitted_to(ranking)
  spec restored = fitted.after_putting_back(id, step_count)
  claim without(restored.ranking(), id) == ranking

  filters_commute(restored.turns, restored.out, id)
  filters_commute(fitted.turns, fitted.out, id)
  same_are_out(without(fitted.turns, id), restored.out, fitted.out)
  prove without(ranking, id) == ranking
}

// The next three add up to the rule that ladders which leave, and are all put back unchanged, give
// the same ranking. The first to leave saves a lineup that agrees with that ranking, and later ones
// save the same turns.
pub proof fn leaving_keeps_the_order(saved: Lineup, ranking: [Text], id: Text) {
  spec fitted = saved.fitted_to(ranking)
  spec next = fitted.after_leaving(id)
  claim next.agrees_with(ranking) and next.agrees_with(without(ranking, id))
  claim if saved.agrees_with(ranking) { next.turns == saved.turns }

  same_are_out(next.turns, all_but(next.out, ranking), fitted.out)
  same_are_out(next.turns, all_but(next.out, without(ranking, id)), next.out)
  one_more_is_out(next.turns, fitted.out, next.out, id)
}

// Putting a ladder back ranks it, and the saved lineup still agrees.
pub proof fn putting_back_restores_the_order(
  saved: Lineup,
  ranking: [Text],
  id: Text,
  step_count: Size,
) {
  require saved.agrees_with(ranking) and step_count >= ranked_count(saved.turns, id)

  spec restored = saved.fitted_to(ranking).after_putting_back(id, step_count)
  claim saved.agrees_with(restored.ranking())
  claim restored.ranking().has(id) == saved.turns.has(id)

  same_are_out(saved.turns, restored.out, all_but(saved.out, restored.ranking()))
}

// So once they're all back, the ranking is the first one.
pub proof fn the_ranking_comes_back(early: Lineup, late: Lineup, first: [Text], last: [Text]) {
  require early.turns == late.turns and early.agrees_with(first) and late.agrees_with(last)
  require every id: Text { first.has(id) == last.has(id) }
  claim last == first

  same_are_out(early.turns, all_but(early.out, first), all_but(late.out, last))
}

// ## Lemmas

proof fn same_are_out(turns: [Text], out: [Text], other: [Text]) {
  require every id in turns { out.has(id) == other.has(id) }
  claim all_but(turns, out) == all_but(turns, other)

  filter_same(turns, id => not out.has(id), id => not other.has(id))
}

proof fn filters_commute(turns: [Text], out: [Text], id: Text) {
  claim without(all_but(turns, out), id) == all_but(without(turns, id), out)

  if turns.size > 0 { filters_commute(turns[..turns.size - 1], out, id) }
}

proof fn one_more_is_out(turns: [Text], out: [Text], more: [Text], id: Text) {
  require every other: Text { more.has(other) == (out.has(other) or other == id) }
  claim without(all_but(turns, out), id) == all_but(turns, more)

  if turns.size > 0 { one_more_is_out(turns[..turns.size - 1], out, more, id) }
}

proof fn kept_turn_is_next(turns: [Text], out: [Text], place: Size) {
  require place < turns.size
  claim out.has(turns[place])
    or all_but(turns, out).get(all_but(turns[..place], out).size) == turns[place]

  prove turns == turns[..place] + [turns[place]] + turns[place + 1..]
}
