// What comes of sending a ranked step to another place.
import ./turns { moved, places_of, ranked_count }

// The last three hold the new ranking.
pub type Move =
  | across_the_line                   // It was dropped over the funding line, in its own place.
  | blocked                           // It would pass only steps of its own ladder.
  | plain(List<Text>)                 // It's where it was sent.
  | stopped_short(List<Text>)         // It got as far as a step of its ladder, which stayed put.
  | pushing(List<Text>, others: Int)  // It pushed along this many steps of its ladder.

pub fn Move.of(turns: [Text], from: Size, to: Size) -> Move {
  require from < turns.size and to < turns.size

  if to == from { return :across_the_line }
  (id, next) = (turns[from], moved(turns, from, to))
  if next == turns { return :blocked }

  own_level = ranked_count(turns[..from], id)
  (was, now) = (places_of(turns, id), places_of(next, id))
  if now[own_level] == to { return :plain(next) }

  var others = 0
  for level, place in was {
    if level != own_level and now[level] != place { others += 1 }
  }

  if others == 0 { :stopped_short(next) } else { :pushing(next, others) }
}
