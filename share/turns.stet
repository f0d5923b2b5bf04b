// A ranking is a list of turns, each of which is a department's id. A department's first turn
// stands for its minimum, its second for the next step up, and so on. So there's no way to write a
// ranking that has a step ahead of an earlier one, or that skips or repeats one.

// One step of a department's ladder. Level 0 is the minimum.
pub data Rung { department_id: Text, level: Size }

// Returns the step that each turn stands for.
pub fn rungs(turns: [Text]) -> List<Rung> {
  claim result.size == turns.size
  claim every place in 0..turns.size {
    result[place].department_id == turns[place] and result[place].level == level_at(turns, place)
  }

  List.filled_by(turns.size, place => Rung {
    department_id: turns[place],
    level: level_at(turns, place),
  })
}

fn level_at(turns: [Text], place: Size) -> Size {
  require place < turns.size

  ranked_count(turns[..place], turns[place])
}

pub fn ranked_count(turns: [Text], department_id: Str) -> Size {
  // The rules and the code both call this, so only this claim would notice a mistake in it.
  claim result == turns.filter(id => id == department_id).size

  turns.count(id => id == department_id)
}

// Of two steps from one ladder, the lower is ranked first.
pub proof fn steps_keep_their_order(turns: [Text], first: Size, second: Size) {
  require first < second < turns.size and turns[first] == turns[second]
  claim rungs(turns)[first].level < rungs(turns)[second].level
}

// A step is never ranked unless each step below it is ranked ahead of it.
pub proof fn no_step_is_skipped(turns: [Text], place: Size, lower: Size) {
  require place < turns.size and lower < level_at(turns, place)
  claim any earlier in 0..place {
    turns[earlier] == turns[place] and level_at(turns, earlier) == lower
  }

  has_each_level(turns, turns[place], place, lower)
}

proof fn has_each_level(turns: [Text], department_id: Str, end: Size, level: Size) {
  require end <= turns.size and level < ranked_count(turns[..end], department_id)
  claim any place in 0..end {
    turns[place] == department_id and level_at(turns, place) == level
  }

  if level < ranked_count(turns[..end - 1], department_id) {
    has_each_level(turns, department_id, end - 1, level)
  }
}

// ## Changing a ranking

// Takes out all of a department's steps.
pub fn without(turns: [Text], department_id: Str) -> List<Text> {
  claim every id: Text {
    ranked_count(result, id) == if id == department_id { 0 } else { ranked_count(turns, id) }
  }

  // The others keep their order: each moves up by as many steps as were taken out ahead of it.
  claim result.size == turns.size - ranked_count(turns, department_id)
  claim every place, id in turns {
    id == department_id or result.get(place - ranked_count(turns[..place], department_id)) == id
  }

  turns.filter(id => id != department_id)
}

// Takes out the step at `place`, and its department's later steps.
pub fn cut_at(turns: [Text], place: Size) -> List<Text> {
  require place < turns.size
  claim result.size >= place and result[..place] == turns[..place]
  claim ranked_count(result, turns[place]) == level_at(turns, place)
  claim without(result, turns[place]) == without(turns, turns[place])

  turns[..place] + without(turns[place..], turns[place])
}

// Moves the step at `from` past the others as far as `to`. It can't pass a step of its own
// department, so it pushes those along in front of it.
pub fn moved(turns: [Text], from: Size, to: Size) -> List<Text> {
  require from < turns.size and to < turns.size
  claim every id: Text { ranked_count(result, id) == ranked_count(turns, id) }
  claim without(result, turns[from]) == without(turns, turns[from])
  claim result.size == turns.size and result[to] == turns[from]
  claim every place, id in turns {
    min(from, to) <= place <= max(from, to) or result[place] == id
  }

  // The step itself passes the others, and not just the one of its ladder that lands at `to`.
  spec together = ranked_count(turns[min(from, to)..max(from, to) + 1], turns[from])
  claim every place in min(from, to)..=max(from, to) {
    (result[place] == turns[from]) == ((place - to).abs() < together)
  }

  (start, end) = (min(from, to), max(from, to) + 1)
  passed = turns[start..end]
  between = gathered(passed, turns[from], at_top: to < from)
  prove turns == turns[..start] + passed + turns[end..]
  proof without_goes_by_parts(turns[..start], passed, turns[end..], turns[from])
  proof without_goes_by_parts(turns[..start], between, turns[end..], turns[from])
  turns[..start] + between + turns[end..]
}

// Brings a department's turns together, above all the others or below them.
fn gathered(turns: [Text], department_id: Str, at_top: Bool) -> List<Text> {
  claim every id: Text { ranked_count(result, id) == ranked_count(turns, id) }
  claim without(result, department_id) == without(turns, department_id)
  claim result.size == turns.size
  claim every place, id in result {
    depth = if at_top { place } else { turns.size - 1 - place }
    (id == department_id) == (depth < ranked_count(turns, department_id))
  }

  own = turns.filter(id => id == department_id)
  others = without(turns, department_id)
  prove without(own, department_id).is_empty()
  prove without(others, department_id) == others
  if at_top { own + others } else { others + own }
}

proof fn without_goes_by_parts(top: [Text], middle: [Text], bottom: [Text], department_id: Str) {
  claim (top + middle + bottom).filter(id => id != department_id)
    == without(top, department_id) + without(middle, department_id) + without(bottom, department_id)
}

// Adds the steps that are waiting, with every minimum first, then every first extra, and so on.
pub fn with_rest(turns: [Text], waiting: [Rung]) -> List<Text> {
  claim result.size == turns.size + waiting.size and result[..turns.size] == turns
  claim every id: Text {
    ranked_count(result, id)
      == ranked_count(turns, id) + waiting.count(it => it.department_id == id)
  }

  turns + waiting.sorted_by(rung => rung.level).map(rung => rung.department_id)
}

pub fn places_of(turns: [Text], department_id: Str) -> List<Size> {
  claim result.size == ranked_count(turns, department_id)
  claim every level, place in result {
    place < turns.size and turns[place] == department_id and level_at(turns, place) == level
  }

  var places = List<Size>()
  for place, id in turns {
    if id == department_id { places.push(place) }
  }

  places
}
