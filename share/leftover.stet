// "Use what's left" moves up the unfunded steps that the money left over would pay for.
import ./board { AcceptedLadder, Board, Line }
import ./turns { ranked_count }

// How many steps it would fund, what they cost together, and the ranking that does that.
pub data Offer { count: Size, cost: Int, turns: List<Text> }

// Returns none if no step would be picked.
pub fn offer_for(board: Board) -> Offer? {
  spec was_funded = board.lines().count(line => line.is_funded)

  // There's an offer whenever some department's next ranked step would fit.
  claim (result is none)
    == nothing_fits(board, board.turns[..was_funded], board.turns[was_funded..])

  // No step enters or leaves the ranking.
  claim if result is some(offer) {
    every id: Text {
      ranked_count(offer.turns, id) == ranked_count(board.turns, id)
    }
  }

  // The funded steps stay, the picked ones are paid for, and none of the rest would fit.
  claim if result is some(offer) {
    now_funded = was_funded + offer.count
    was_funded < now_funded <= offer.turns.size
      and offer.turns[..was_funded] == board.turns[..was_funded]
      and cost_of(board.ladders, offer.turns[..now_funded])
        == cost_of(board.ladders, board.turns[..was_funded]) + offer.cost
      and cost_of(board.ladders, offer.turns[..now_funded]) <= board.total
      and nothing_fits(board, offer.turns[..now_funded], offer.turns[now_funded..])
  }

  lines = board.lines()
  funded = lines.count(line => line.is_funded)
  proof lines_go_by_cost(board, lines)
  spare = board.total - if funded == 0 { 0 } else { lines[funded - 1].running_total }

  // `paid` has the funded steps, and then those that are picked.
  var paid: List<Text> = board.turns[..funded], passed_over = List<Text>(), left = spare
  for place in funded..lines.size {
    invariant every id: Text {
      paid.count(it => it == id) + passed_over.count(it => it == id)
        == board.turns[..place].count(it => it == id)
    }

    invariant 0 <= left and left == board.total - cost_of(board.ladders, paid)

    // What's left only shrinks, which is why a second press has nothing to pick.
    invariant every id in passed_over { next_amount(board.ladders, paid, id) > left }

    (id, amount) = (board.turns[place], lines[place].step.amount)
    prove passed_over.has(id) or amount == next_amount(board.ladders, paid, id)

    // However little a step costs, it can't go ahead of an earlier one from its own ladder.
    if amount <= left and not passed_over.has(id) {
      paid.push(id)
      left -= amount
    } else {
      passed_over.push(id)
    }
  }

  if paid.size == funded { return none }
  Offer { count: paid.size - funded, cost: spare - left, turns: paid + passed_over }
}

// What a department's next step costs, if it's ranked just behind `turns`.
spec fn next_amount(ladders: [AcceptedLadder], turns: [Text], department_id: Str) -> Int {
  ladder = ladders.first_where(it => it.department_id == department_id) else return 0
  ladder.steps.get(turns.count(it => it == department_id))?.amount else 0
}

spec fn cost_of(ladders: [AcceptedLadder], turns: [Text]) -> Int {
  last = turns.last() else return 0
  earlier = turns[..turns.size - 1]
  cost_of(ladders, earlier) + next_amount(ladders, earlier, last)
}

// Says that no department in `behind` could have its next step funded just after `ahead`.
spec fn nothing_fits(board: Board, ahead: [Text], behind: [Text]) -> Bool {
  every id in behind {
    cost_of(board.ladders, ahead) + next_amount(board.ladders, ahead, id) > board.total
  }
}

// ## What a director can rely on

// This is about the lines that the page draws before a press and after it. Nothing calls it.
pub fn keeps_its_word(board: Board) -> ProofOnly<Bool> {
  claim result

  offer = offer_for(board) else return proof_only(true)
  pressed = Board { ..board, turns: copy offer.turns }
  (before, after, second_offer) = (board.lines(), pressed.lines(), offer_for(pressed))
  (spent_before, spent_after) = (board.funded_cost(), pressed.funded_cost())
  proof lines_go_by_cost(board, before)
  proof lines_go_by_cost(pressed, after)
  spec was_funded = before.count(line => line.is_funded)
  spec now_funded = was_funded + offer.count
  prove now_funded == after.size or not after[now_funded].is_funded

  spec stay_funded = every place, line in before {
    if line.is_funded {
      after.get(place) is some(now) and now.is_funded and now.rung == line.rung
    }
  }

  spec gains_as_said = after.count(line => line.is_funded) == was_funded + offer.count
    and spent_after == spent_before + offer.cost

  proof_only(stay_funded and gains_as_said and second_offer is none)
}

// ## Lemmas

proof fn lines_go_by_cost(board: Board, lines: [Line]) {
  require lines.size == board.turns.size
  require every place, line in lines {
    board.step_at(place) == line.step
      and line.running_total == board.amounts()[..place + 1].sum()
      and line.is_funded == (line.running_total <= board.total)
  }

  spec funded = lines.count(line => line.is_funded)
  claim every place, line in lines {
    line.step.amount == next_amount(board.ladders, board.turns[..place], board.turns[place])
  }

  claim every place, line in lines {
    line.running_total == cost_of(board.ladders, board.turns[..place + 1])
  }

  claim every place, line in lines { line.is_funded == (place < funded) }

  funded_come_first(lines)
}

proof fn funded_come_first(lines: [Line]) {
  require every place in 1..lines.size { lines[place - 1].is_funded or not lines[place].is_funded }
  claim every place, line in lines { line.is_funded == (place < lines.count(it => it.is_funded)) }
}
