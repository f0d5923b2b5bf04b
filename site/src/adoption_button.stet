// The button that adopts a budget, or reopens it.
import calls
import icons { Icon }
import widgets/dialog
import ../../share/board { Board }
import ../../src/adoption
import ../../src/budgets { ShownBudget }
import ./labels { money }

pub view AdoptionButton(budget: ShownBudget, board: Board, is_disabled: Bool) {
  live adopting = calls.deciding_on(board.basis())
  live reopening = calls.deciding_on(budget.adopted_at)

  fn adopt() {
    funded = board.lines().count(line => line.is_funded).with_noun("step", "steps")
    waiting = board.waiting().size
    left_out = if waiting == 0 {
      ""
    } else {
      " It leaves out {waiting.with_noun("step", "steps")} that you haven't ranked."
    }

    detail = "This funds {funded} for {money(board.funded_cost(), budget.currency)}.{left_out} Nobody can then change a ladder, the ranking or the total, unless a director reopens the budget."
    if await dialog.confirm("Adopt {budget.terms.name}?", detail, accept: "Adopt it") {
      await Server.adoption.adopt(budget.id, @adopting.seen)
    }
  }

  fn reopen() {
    detail = "Its funding will no longer be final, and heads can change their ladders again."
    if await dialog.confirm("Reopen {budget.terms.name}?", detail, accept: "Reopen it") {
      await Server.adoption.reopen(budget.id, @reopening.seen)
    }
  }

  if budget.adopted_at is none {
    <button class="primary" disabled={is_disabled} on.click={await adopt()}>
      <Icon name={icons.stamp}/>"Adopt"
    </button>
  } else {
    <button on.click={await reopen()}><Icon name={icons.lock_open}/>"Reopen"</button>
  }
}
