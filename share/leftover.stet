// "Use what's left" moves up the unfunded steps that the money left over would pay for.
import ./board { Board }

// How many steps it would fund, what they cost together, and the ranking that does that.
pub data Offer { count: Size, cost: Int, turns: List<Text> }

// Returns none if no step would be picked.
pub fn offer_for(board: Board) -> Offer? {
  // Going from the top, the funded steps are all paid for first, and so stay where they are.
  var paid = List<Text>(), passed_over = List<Text>(), left: Int = board.total
  var count = 0, cost = 0
  for line in board.lines() {
    (id, amount) = (line.rung.department_id, line.step.amount)

    // However little a step costs, it can't go ahead of an earlier one from its own ladder.
    if amount > left or passed_over.has(id) {
      passed_over.push(id)
      continue
    }

    paid.push(id)
    left -= amount
    if not line.is_funded { (count, cost) = (count + 1, cost + amount) }
  }

  if count == 0 { return none }
  Offer { count, cost, turns: paid + passed_over }
}
