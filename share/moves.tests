import ./turns { ranking }

test "a move that changes nothing is told apart by whether it was sent anywhere" {
  expect Move.of(ranking("aab"), 1, 1) is :across_the_line
  expect Move.of(ranking("aab"), 1, 0) is :blocked
  expect Move.of(ranking("baa"), 1, 2) is :blocked
}

test "a move is plain if no step of its own ladder is in the way" {
  expect Move.of(ranking("abca"), 3, 1) == :plain(ranking("aabc"))
  expect Move.of(ranking("abca"), 0, 2) == :plain(ranking("bcaa"))
}

test "a move stops short of steps that have nowhere to go, and pushes those that have" {
  expect Move.of(ranking("abca"), 3, 0) == :stopped_short(ranking("aabc"))
  expect Move.of(ranking("baaca"), 4, 0) == :pushing(ranking("aaabc"), 2)
  expect Move.of(ranking("abaca"), 0, 4) == :pushing(ranking("bcaaa"), 1)
}
