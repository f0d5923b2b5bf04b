// What a head is told about the ranking.
import ../share/funding { Amount }

pub data RankedStep { place: Size, is_funded: Bool }

// `ranked` has those of the department's steps that are ranked, from its minimum up. `shortfall` is
// how much more money would fund the first of them that isn't funded.
pub data Outcome { ranked: List<RankedStep>, shortfall: Int? }

// `amounts` has what each of the ranking's turns costs.
pub fn of(turns: [Text], amounts: [Amount], total: Size, department_id: Str) -> Outcome {
  require amounts.size == turns.size
  claim result.ranked.size == turns.count(id => id == department_id)
  claim every i in 1..result.ranked.size { result.ranked[i - 1].place < result.ranked[i].place }
  claim every step in result.ranked {
    turns.get(step.place) == department_id
      and step.is_funded == (amounts[..step.place + 1].sum() <= total)
  }

  claim if result.ranked.first_where(step => not step.is_funded) is some(next) {
    result.shortfall is some(needed) and total + needed == amounts[..next.place + 1].sum()
  } else {
    result.shortfall is none
  }

  funded_count = funding.funded_count(amounts, total)
  var ranked = List<RankedStep>()
  for place, id in turns {
    if id == department_id {
      ranked.push(RankedStep { place, is_funded: place < funded_count })
    }
  }

  shortfall = ranked
    .first_where(step => not step.is_funded)
    .map(step => funding.shortfall(amounts, total, step.place))
  Outcome { ranked, shortfall }
}
