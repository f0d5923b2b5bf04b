// The ranked steps, with the funding line across them.
import icons { Icon }
import extra/sortable
import widgets/menus
import widgets/toasts
import ../../share/board { Board, Line }
import ../../share/leftover
import ../../share/moves { Move }
import ../../share/steps { level_name }
import ../../share/turns { cut_at }
import ./labels { DepartmentName, money }

// A change that has `news` is announced, with a chance to undo it.
pub data Rearrangement { turns: List<Text>, news: Text? = none }

// `is_trial` says that the board's total is only being tried.
pub view RankedList(
  board: Board,
  is_open: Bool,
  is_trial: Bool,
  currency: Str,
  on.arrange: Rearrangement,
) {
  live lines = board.lines()
  live sides: List<List<Line>> = [
    @lines.filter(line => line.is_funded),
    @lines.filter(line => not line.is_funded),
  ]
  live lists = sortable.board(
    @sides,
    line => "{line.rung.department_id} {line.rung.level}",
    line => full_name(line),
    on.move: drop(value.from, value.to),
  )

  fn drop(from: sortable.Place, to: sortable.Place) {
    others_funded = @sides[0].size - if from.list == 0 { 1 } else { 0 }
    move(
      @sides[from.list][from.index],
      if to.list == 0 { to.index } else { others_funded + to.index },
    )
  }

  fn move(line: Line, to: Size) {
    match Move.of(board.turns, line.place, to) {
      :across_the_line => toasts.show("The funding line falls where the money runs out.")
      :blocked =>
        toasts.show("A department's steps stay in the order of its ladder.", kind: :warning)
      :plain(turns) => on.arrange(Rearrangement { turns })
      :stopped_short(turns) => on.arrange(keeping_order(turns, "{line.step.title} stopped short"))
      :pushing(turns, others) => {
        steps = others.with_noun("other step", "other steps")
        on.arrange(keeping_order(turns, "{steps} of {line.department} moved too"))
      }
    }
  }

  if @lines.is_empty() {
    <div class="empty">
      <Icon name={icons.list_ordered}/>
      <h2>"Nothing is ranked yet"</h2>
      if is_open {
        <p>"Once you've accepted a ladder, its steps wait here for you to rank them."</p>
      }
    </div>
    return
  }

  <div class="ranking">
    for side, label in ["Funded", "Not funded"] key side {
      if side == 1 {
        <FundingLine board={board} currency={currency}/>
        if is_open and not is_trial {
          <LeftoverOffer board={board} currency={currency} on.arrange={on.arrange(value)}/>
        }
      }
      if is_open {
        <sortable.Column board={@lists} index={side} label={label}>
          view row(line) {
            <LineSummary line={line} currency={currency}/>
            <LineMenu
              board={board}
              line={line}
              on.move={move(line, value)}
              on.cut={on.arrange(cutting(board, line))}
            />
          }
        </sortable.Column>
      } else {
        <ul class="final" aria-label={label}>
          for line in @sides[side] { <li><LineSummary line={line} currency={currency}/></li> }
        </ul>
      }
    }
  </div>
}

fn full_name(line: Line) -> Text { "{line.step.title} ({line.department})" }

fn keeping_order(take turns: List<Text>, effect: Str) -> Rearrangement {
  Rearrangement { turns, news: "{effect}, to keep its ladder in order." }
}

fn cutting(board: Board, line: Line) -> Rearrangement {
  left = cut_at(board.turns, line.place)
  count = board.turns.size - left.size
  Rearrangement {
    turns: left,
    news: "Took out {count.with_noun("step", "steps")} of {line.department}.",
  }
}

view FundingLine(board: Board, currency: Str) {
  <div class="funding-line">
    <strong>"Funding line"</strong>
    <span class="number">
      "{money(board.total - board.funded_cost(), currency)} left of {money(board.total, currency)}"
    </span>
  </div>
}

view LeftoverOffer(board: Board, currency: Str, on.arrange: Rearrangement) {
  offer = leftover.offer_for(board) else return
  picked = "{offer.count.with_noun("step", "steps")} for {money(offer.cost, currency)}"

  <div class="row leftover">
    <span id="leftover-offer">"Enough is left to fund {picked}."</span>
    <button
      aria-describedby="leftover-offer"
      on.click={on.arrange(Rearrangement { turns: offer.turns, news: "Moved up {picked}." })}
    >
      <Icon name={icons.arrow_up_to_line}/>"Use what's left"
    </button>
  </div>
}

view LineSummary(line: Line, currency: Str) {
  <div class="line" class.unfunded={not line.is_funded}>
    <span class="place number">"{line.place + 1}"</span>
    <details>
      <summary>
        <strong class="title">{line.step.title}</strong>
        <small>
          <DepartmentName name={line.department} color={line.color}/>
          " · {level_name(line.rung.level)}"
          <Icon name={icons.chevron_down} class="opener"/>
        </small>
      </summary>
      <p>{line.step.buys}</p>
    </details>
    <div class="figures number">
      <strong>{money(line.step.amount, currency)}</strong>
      <small>"{money(line.running_total, currency)} so far"</small>
    </div>
  </div>
}

// A move of one place goes past the nearest step of another department.
view LineMenu(board: Board, line: Line, on.move: Size, on.cut) {
  live above = board.turns[..line.place].find_last_where(id => id != line.rung.department_id)
  live below = board.turns[line.place..].find_where(id => id != line.rung.department_id)

  <menus.Menu class="ghost icon small" aria-label="Options for {full_name(line)}">
    view label() { <Icon name={icons.ellipsis_vertical}/> }
    if @above is some(place) {
      <menus.MenuItem on.click={on.move(0)}>"Move to the top"</menus.MenuItem>
      <menus.MenuItem on.click={on.move(place)}>"Move up"</menus.MenuItem>
    }
    if @below is some(distance) {
      <menus.MenuItem on.click={on.move(line.place + distance)}>"Move down"</menus.MenuItem>
      <menus.MenuItem on.click={on.move(board.turns.size - 1)}>"Move to the bottom"</menus.MenuItem>
    }
    <menus.MenuItem on.click={on.cut()}>"Take out of the ranking"</menus.MenuItem>
  </menus.Menu>
}
