// Each letter is one turn of a department.
pub fn ranking(letters: Str) -> List<Text> {
  List.filled_by(letters.size, i => Text(letters[i..i + 1]))
}

fn spelled(turns: [Text]) -> Text {
  rungs(turns).map(rung => "{rung.department_id}{rung.level}").join(" ")
}

test "a department's turns stand for its steps, from the minimum up" {
  expect spelled(ranking("abaacb")) == "a0 b0 a1 a2 c0 b1"
  expect spelled([]) == ""
}

test "a step moves up or down past other departments' steps" {
  expect spelled(moved(ranking("abca"), 3, 1)) == "a0 a1 b0 c0"
  expect spelled(moved(ranking("abca"), 1, 3)) == "a0 c0 a1 b0"
  expect spelled(moved(ranking("abca"), 2, 2)) == "a0 b0 c0 a1"
}

test "a step that's moved past its own department's pushes them along" {
  expect spelled(moved(ranking("bacab"), 3, 0)) == "a0 a1 b0 c0 b1"
  expect spelled(moved(ranking("abacb"), 0, 3)) == "b0 c0 a0 a1 b1"
}

test "taking out a step takes out those above it, and nobody else's" {
  expect spelled(cut_at(ranking("abacab"), 2)) == "a0 b0 c0 b1"
  expect spelled(without(ranking("abacab"), "a")) == "b0 c0 b1"
}

test "the rest are added level by level" {
  waiting = [("a", 1), ("a", 2), ("b", 0), ("b", 1)].map(((department_id, level)) => Rung {
    department_id,
    level,
  })

  expect spelled(with_rest(ranking("a"), waiting)) == "a0 b0 a1 b1 a2"
}
