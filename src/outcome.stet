// What a head is told about the ranking.
import ../share/funding { Amount }
import ../share/turns { places_of }

pub data RankedStep { place: Size, is_funded: Bool }

// `ranked` has those of the department's steps that are ranked, from its minimum up. `shortfall` is
// how much more money would fund the first of them that isn't funded.
pub data Outcome { ranked: List<RankedStep>, shortfall: Int? }

// Says that this is the truth for a department. `amounts` has what each of the turns costs.
pub spec fn Outcome.is_right(
  self,
  turns: [Text],
  amounts: [Int],
  total: Int,
  department_id: Str,
) -> Bool {
  has_each_step = @ranked.size == turns.count(id => id == department_id)
    and every i in 1..@ranked.size { @ranked[i - 1].place < @ranked[i].place }
  funding_is_right = every level, step in @ranked {
    turns.get(step.place) == department_id
      and turns[..step.place].count(id => id == department_id) == level
      and step.is_funded == (amounts[..step.place + 1].sum() <= total)
  }

  shortfall_is_right = if @ranked.first_where(step => not step.is_funded) is some(next) {
    @shortfall is some(needed) and total + needed == amounts[..next.place + 1].sum()
  } else {
    @shortfall is none
  }

  has_each_step and funding_is_right and shortfall_is_right
}

pub fn of(turns: [Text], amounts: [Amount], total: Size, department_id: Str) -> Outcome {
  require amounts.size == turns.size
  claim result.is_right(turns, amounts, total, department_id)

  funded_count = funding.funded_count(amounts, total)
  ranked = places_of(turns, department_id)
    .map(place => RankedStep { place, is_funded: place < funded_count })
  prove every step in ranked { step.is_funded == (amounts[..step.place + 1].sum() <= total) }

  shortfall = ranked
    .first_where(step => not step.is_funded)
    .map(step => funding.shortfall(amounts, total, step.place))
  Outcome { ranked, shortfall }
}

// So `is_right` leaves nothing open.
pub proof fn only_one_is_right(
  one: Outcome,
  other: Outcome,
  turns: [Text],
  amounts: [Int],
  total: Int,
  department_id: Str,
) {
  require amounts.size == turns.size
  require one.is_right(turns, amounts, total, department_id)
  require other.is_right(turns, amounts, total, department_id)
  claim one == other
}
