// Each letter is one turn of a department.
fn turns_of(letters: Str) -> List<Text> {
  List.filled_by(letters.size, i => Text(letters[i..i + 1]))
}

// Department "a" left the ranking `was`, and is put back in the ranking `now`.
fn put_back(was: Str, now: Str, step_count: Size) -> Text {
  saved = Lineup { turns: turns_of(was) }.after_leaving("a")
  saved.fitted_to(turns_of(now)).after_putting_back("a", step_count).ranking().join("")
}

test "places go by level" {
  expect put_back("abacab", "bcb", each(3, 4)) == "abacab"
  expect put_back("abacab", "bcb", 2) == "abacb"
  expect put_back("abacab", "bcb", 1) == "abcb"
}

test "after a move, a step goes back behind as many steps as before" {
  expect put_back("bacab", "cbb", 2) == "cabab"
}

test "a step that has been taken out, or added since, doesn't count" {
  expect put_back("bacab", "c", 2) == "aca"
  expect put_back("bacab", "", 2) == "aa"
  expect put_back("bacab", "dbcb", 2) == "dabacb"
  expect put_back("ba", "bc", 1) == "bac"
}

test "a ladder that has been ranked by hand has no other places kept" {
  saved = Lineup { turns: turns_of("abab") }.after_leaving("a")
  expect saved.fitted_to(turns_of("bba")) == Lineup { turns: turns_of("bba") }
}

test "putting a department back undoes taking it out" (picks: List<u8>) {
  was = picks.map(pick => Text(["a", "b", "c"][pick % 3])).join("")
  expect put_back(was, was.replace("a", ""), was.size) == was
}
