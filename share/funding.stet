// Where the money runs out. The server and the page both work it out from here.

// Money is in whole units of the budget's currency. The limit keeps every sum exact in a browser.
const most_money = 1_000_000_000_000

pub type Amount = Int where 1 <= it <= most_money, "Enter a whole amount from 1 to a trillion."
pub type Total = Int where 0 <= it <= most_money, "Enter a whole amount from 0 to a trillion."

// Returns how many steps are funded, counting from the top. `amounts` is in the ranking's order.
pub fn funded_count(amounts: [Amount], total: Int) -> Size {
  require total >= 0
  claim result <= amounts.size
  claim amounts[..result].sum() <= total

  // Funding only stops at a step that doesn't fit.
  claim result == amounts.size or amounts[..result + 1].sum() > total

  var left = total
  for place, amount in amounts {
    if amount > left { return place }
    left -= amount
  }

  amounts.size
}

pub fn cost_of_first(amounts: [Amount], count: Size) -> Int {
  require count <= amounts.size
  claim result == amounts[..count].sum()

  amounts[..count].sum(amount => Int(amount))
}

// Returns how much more money would fund the step at `place`, which is 0 if it's funded already.
pub fn shortfall(amounts: [Amount], total: Int, place: Size) -> Int {
  require place < amounts.size
  claim result == max(0, amounts[..place + 1].sum() - total)

  max(0, cost_of_first(amounts, place + 1) - total)
}

// The amount that would reach a step is enough to fund it, and nothing less is.
pub proof fn shortfall_is_exact(amounts: [Amount], total: Size, place: Size, extra: Size) {
  require place < amounts.size
  claim (place < funded_count(amounts, total + extra))
    == (extra >= shortfall(amounts, total, place))
}

// Nobody loses a step because the total went up.
pub proof fn more_money_funds_no_less(amounts: [Amount], total: Size, extra: Size) {
  claim funded_count(amounts, total + extra) >= funded_count(amounts, total)
}
