import ./board { AcceptedLadder }
import ./funding { Amount }
import ./lineup { Lineup }
import ./steps { Step }

// Each letter is a department, and each of its ladder's steps is ranked where it's listed.
fn board_of(ranked: [(Str, Amount)], total: Size) -> Board {
  turns = ranked.map(step => Text(step.0))
  ladders = ["a", "b", "c", "d"].map(id => {
    amounts = ranked.filter(step => step.0 == id).map(step => step.1)

    // One more waits to be ranked, and would fit if anything did.
    steps = List.filled_by(amounts.size + 1, level => Step {
      id: level,
      title: "{id}{level}",
      amount: amounts.get(level) else 1,
      buys: "Work.",
    })

    AcceptedLadder { department_id: id, department: id, color: 0, revision: 1, steps }
  })

  Board { turns, lineup: Lineup { turns: [] }, ladders, total }
}

fn offered(ranked: [(Str, Amount)], total: Size) -> Text {
  board = board_of(ranked, total)
  offer = offer_for(board) else return "nothing"
  titles = Board { ..board, turns: offer.turns }.lines().map(line => Text(line.step.title))
  "{offer.count} for {offer.cost}: {titles.join(" ")}"
}

test "the steps that fit go behind the last funded one, and the others follow in order" {
  ranked: List<(Str, Amount)> = [("a", 50), ("b", 90), ("a", 20), ("c", 30), ("d", 10), ("a", 6)]
  expect offered(ranked, 85) == "2 for 30: a0 a1 d0 b0 c0 a2"
}

test "a step that takes exactly what's left is picked, and goes to the top if none is funded" {
  expect offered([("a", 90), ("b", 20)], 20) == "1 for 20: b0 a0"
  expect offered([("a", 90), ("b", 20)], 19) == "nothing"
}

test "the ranking is followed, even if another choice would spend more" {
  expect offered([("a", 90), ("b", 6), ("c", 5), ("d", 5)], 10) == "1 for 6: b0 a0 c0 d0"
}

test "a step isn't picked once an earlier one of its ladder has been passed over" {
  expect offered([("a", 90), ("a", 1)], 10) == "nothing"
  expect offered([("a", 90), ("b", 20), ("b", 1), ("c", 2)], 10) == "1 for 2: c0 a0 b0 b1"
}

test "nothing is offered if nothing is ranked, there's no money, or every step is funded" {
  expect offered([], 10) == "nothing"
  expect offered([("a", 2), ("b", 1)], each(0, 3, 1_000_000_000_000)) == "nothing"
}

type Who = a | b | c | d
type Price = Int where 1 <= it <= 9
type Money = Int where 0 <= it <= 30
type Ranked = List<(Who, Price)> where 3 <= it.size <= 12

// The plain way is a director's: try each step just behind the line, and leave it if it's funded.
test "it does what dragging the steps up one by one would" (ranked: Ranked, total: Money) {
  first = board_of(ranked.map(((who, price)) => (who.name, Amount(price))), total)
  var dragged = copy first, count = 0
  for place, line in first.lines() {
    funded = dragged.lines().count(it => it.is_funded)
    if place < funded { continue }
    var tried = copy dragged
    tried.turns.insert(funded, tried.turns.remove(place))
    landed = tried.lines()[funded]
    if landed.rung == line.rung and landed.is_funded { (dragged, count) = (tried, count + 1) }
  }

  cost = dragged.funded_cost() - first.funded_cost()
  expect offer_for(first)
    == if count > 0 { some(Offer { count, cost, turns: dragged.turns }) } else { none }
  expect offer_for(dragged) is none
}
