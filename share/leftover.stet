// "Use what's left" moves up the unfunded steps that the money left over would pay for.
import ./board { AcceptedLadder, Board, Line }
import ./turns { ranked_count }

// How many steps it would fund, what they cost together, and the ranking that does that.
pub data Offer { count: Size, cost: Int, turns: List<Text> }

// Returns none if no step would be picked.
pub fn offer_for(board: Board) -> Offer? {
  spec was_funded = board.lines().count(line => line.is_funded)

  // There's an offer whenever some department's next ranked step would fit.
  claim (result is none)
    == nothing_fits(board, board.turns[..was_funded], board.turns[was_funded..])

  // No step enters or leaves the ranking.
  claim if result is some(offer) {
    every id: Text {
      ranked_count(offer.turns, id) == ranked_count(board.turns, id)
    }
  }

  claim if result is some(offer) {
    now_funded = was_funded + offer.count
    was_funded < now_funded <= offer.turns.size
      and offer.turns[..was_funded] == board.turns[..was_funded]
      and cost_of(board.ladders, offer.turns[..now_funded])
        == cost_of(board.ladders, board.turns[..was_funded]) + offer.cost
      and cost_of(board.ladders, offer.turns[..now_funded]) <= board.total
      and nothing_fits(board, offer.turns[..now_funded], offer.turns[now_funded..])
  }

  lines = board.lines()
  funded = lines.count(line => line.is_funded)
  proof lines_go_by_cost(board, lines)
  spare = board.total - if funded == 0 { 0 } else { lines[funded - 1].running_total }
  var paid: List<Text> = board.turns[..funded], passed_over = List<Text>(), left = spare
  for place in funded..lines.size {
    invariant every id: Text {
      paid.count(it => it == id) + passed_over.count(it => it == id)
        == board.turns[..place].count(it => it == id)
    }

    invariant paid.size >= funded and paid[..funded] == board.turns[..funded]
    invariant 0 <= left and left == board.total - cost_of(board.ladders, paid)
    invariant every id in passed_over { next_amount(board.ladders, paid, id) > left }
    invariant if paid.size == funded {
      passed_over == board.turns[funded..place]
    } else {
      not nothing_fits(board, board.turns[..funded], board.turns[funded..])
    }

    (id, amount) = (board.turns[place], lines[place].step.amount)
    prove passed_over.has(id) or amount == next_amount(board.ladders, paid, id)

    // However little a step costs, it can't go ahead of an earlier one from its own ladder.
    if amount <= left and not passed_over.has(id) {
      proof cost_of_one_more(board, paid, id)
      paid.push(id)
      left -= amount
    } else {
      passed_over.push(id)
    }
  }

  if paid.size == funded { return none }
  prove (paid + passed_over)[..paid.size] == paid
    and (paid + passed_over)[paid.size..] == passed_over
  Offer { count: paid.size - funded, cost: spare - left, turns: paid + passed_over }
}

// What a department's next step costs, if it's ranked just behind `turns`.
spec fn next_amount(ladders: [AcceptedLadder], turns: [Text], department_id: Str) -> Int {
  ladder = ladders.first_where(it => it.department_id == department_id) else return 0
  ladder.steps.get(turns.count(it => it == department_id))?.amount else 0
}

spec fn cost_of(ladders: [AcceptedLadder], turns: [Text]) -> Int {
  last = turns.last() else return 0
  earlier = turns[..turns.size - 1]
  cost_of(ladders, earlier) + next_amount(ladders, earlier, last)
}

// Says that no department in `behind` could have its next step funded just after `ahead`.
spec fn nothing_fits(board: Board, ahead: [Text], behind: [Text]) -> Bool {
  every id in behind {
    cost_of(board.ladders, ahead) + next_amount(board.ladders, ahead, id) > board.total
  }
}

// ## What a director can rely on

// This is about the lines that the page draws before a press and after it. Nothing calls it.
pub fn keeps_its_word(board: Board) -> ProofOnly<Bool> {
  claim result

  offer = offer_for(board) else return proof_only(true)
  pressed = Board { ..board, turns: copy offer.turns }
  (before, after, second_offer) = (board.lines(), pressed.lines(), offer_for(pressed))
  (spent_before, spent_after) = (board.funded_cost(), pressed.funded_cost())
  proof lines_go_by_cost(board, before)
  proof lines_go_by_cost(pressed, after)
  spec was_funded = before.count(line => line.is_funded)
  spec now_funded = was_funded + offer.count
  prove after[now_funded - 1].is_funded
  prove now_funded == after.size or not after[now_funded].is_funded
  prove after.count(line => line.is_funded) == now_funded
  prove second_offer is none
  prove spent_before == cost_of(board.ladders, board.turns[..was_funded])
  prove spent_after == cost_of(board.ladders, pressed.turns[..now_funded])
  prove every place in 0..was_funded {
    pressed.turns[..place + 1] == board.turns[..place + 1]
      and pressed.turns[..place] == board.turns[..place]
  }

  prove every place in 0..was_funded { after[place].step == before[place].step }
  prove every place in 0..was_funded { after[place].rung == before[place].rung }
  prove every place in 0..was_funded { after[place].is_funded }

  spec stay_funded = every place, line in before {
    if line.is_funded {
      after.get(place) is some(now) and now.is_funded and now.rung == line.rung
    }
  }

  spec gains_as_said = after.count(line => line.is_funded) == was_funded + offer.count
    and spent_after == spent_before + offer.cost

  proof_only(stay_funded and gains_as_said and second_offer is none)
}

// ## Lemmas

proof fn cost_of_one_more(board: Board, turns: [Text], id: Text) {
  claim cost_of(board.ladders, turns + [id])
    == cost_of(board.ladders, turns) + next_amount(board.ladders, turns, id)

  prove (turns + [id])[..turns.size] == turns
}

proof fn lines_go_by_cost(board: Board, lines: [Line]) {
  require lines.size == board.turns.size
  require every place, line in lines {
    board.step_at(place) == line.step
      and line.running_total == board.amounts()[..place + 1].sum()
      and line.is_funded == (line.running_total <= board.total)
  }

  spec funded = lines.count(line => line.is_funded)
  claim every place, line in lines {
    line.step.amount == next_amount(board.ladders, board.turns[..place], board.turns[place])
  }

  claim every place, line in lines {
    line.running_total == cost_of(board.ladders, board.turns[..place + 1])
  }

  claim every place, line in lines { line.is_funded == (place < funded) }

  prove every place in 0..=lines.size {
    cost_of(board.ladders, board.turns[..place]) == board.amounts()[..place].sum()
  } by {
    cost_is_sum(board, place)
  }

  prove every place in 1..lines.size {
    lines[place - 1].running_total <= lines[place].running_total
  }

  funded_come_first(lines)
}

proof fn cost_is_sum(board: Board, count: Size) {
  require count <= board.turns.size
  claim cost_of(board.ladders, board.turns[..count]) == board.amounts()[..count].sum()

  if count > 0 { cost_is_sum(board, count - 1) }
}

proof fn funded_come_first(lines: [Line]) {
  require every place in 1..lines.size { lines[place - 1].is_funded or not lines[place].is_funded }
  claim every place, line in lines { line.is_funded == (place < lines.count(it => it.is_funded)) }

  if lines.size > 0 { funded_come_first(lines[..lines.size - 1]) }
}
