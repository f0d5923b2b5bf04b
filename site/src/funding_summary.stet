// What the ranking comes to, in figures and as one bar with the funding line across it.
import ../../share/board { Board }
import ../../src/overview { Standing }
import ./addresses
import ./labels { Figure, color_class, money, percent }

pub view FundingFigures(board: Board, currency: Str) {
  live lines = board.lines()
  live funded = board.funded_cost()

  <dl class="stats">
    <Figure label="Available" value={money(board.total, currency)}>
      "{money(board.ranked_cost(), currency)} is ranked"
    </Figure>
    <Figure label="Funded" value={money(@funded, currency)}>
      "{@lines.count(line => line.is_funded)} of {@lines.size.with_noun("ranked step", "ranked steps")}"
    </Figure>
    <Figure label="Left over" value={money(board.total - @funded, currency)}>
      "No step is funded in part"
    </Figure>
    if @lines.first_where(line => not line.is_funded) is some(next) {
      <Figure
        label="To reach the next step"
        value={money(next.running_total - board.total, currency)}
      >
        <span class="next">"Would fund “{next.step.title}”"</span>
      </Figure>
    } else if not @lines.is_empty() {
      <Figure label="To reach the next step" value="Nothing">"Every ranked step is funded"</Figure>
    }
  </dl>
}

// `board.total` is `real_total` unless the director has slid the line to try another.
pub view FundingBar(board: Board, real_total: Int, currency: Str, on.slide: Size) {
  live widest = max(board.ranked_cost(), real_total)
  live notch = notch_for(@widest)
  live scale = @widest.ceil_div(@notch) * @notch

  <div class="chart">
    <div
      class="bar"
      role="img"
      aria-label="The ranked steps, end to end, with the funding line across them"
    >
      for line in board.lines() {
        <span
          class="segment {color_class(line.color)}"
          class.unfunded={not line.is_funded}
          style.width="{percent(line.step.amount, @scale)}%"
          data-tip="{line.department}: {line.step.title}, {money(line.step.amount, currency)}"
        >
          <span>{line.department}</span>
        </span>
      }
      <span
        class="marker"
        style.inset-inline-start="{percent(min(board.total, @scale), @scale)}%"
      ></span>
    </div>
    <input
      type="range"
      aria-label="Try another total"
      aria-valuetext={money(board.total, currency)}
      min="0"
      max={@scale}
      step={@notch}
      value={board.total}
      on.input={on.slide(value)}
    />
  </div>
}

// The slider moves by a round amount, which gives it up to 1,000 positions.
fn notch_for(widest: Int) -> Int {
  var notch = 1
  while widest > notch * 1_000 { notch *= 10 }
  notch
}

// A department can't run without its minimum, whatever the reason that it isn't funded.
pub view UnfundedMinimums(board: Board, standings: [Standing]) {
  live funded = board.lines().filter(line => line.is_funded)
  live unfunded =
    standings.filter(it => not @funded.any(line => line.rung.department_id == it.id.department_id))

  if @unfunded.is_empty() { return }
  <div class="alert warning minimums">
    <span>
      "No minimum is funded for "
      for i, standing in @unfunded key standing.id.department_id {
        if i > 0 {
          if i + 1 == @unfunded.size { " or " } else { ", " }
        }
        <a href={addresses.ladder(standing.id)}>{standing.department}</a>
      }
      "."
    </span>
  </div>
}
