// The next step of each accepted ladder that isn't all in the ranking yet.
import icons { Icon }
import ../../share/board { AcceptedLadder, Board }
import ../../share/steps { level_name }
import ../../share/turns { put_back, ranked_count, with_rest }
import ./labels { DepartmentName, money }
import ./ranked_list { Rearrangement }

pub view WaitingSteps(board: Board, currency: Str, on.arrange: Rearrangement) {
  live waiting = board.waiting()

  fn rank_the_rest() {
    news = "Added {@waiting.size.with_noun("step", "steps")} at the end, level by level."
    on.arrange(Rearrangement { turns: with_rest(board.turns, @waiting), news })
  }

  if @waiting.is_empty() { return }
  <div class="card stack waiting">
    <hgroup>
      <h2>"{@waiting.size.with_noun("step", "steps")} to rank"</h2>
      <p>"Which of these matters most?"</p>
    </hgroup>
    <ul class="list">
      for ladder in board.ladders {
        <NextStep board={board} ladder={ladder} currency={currency} on.arrange={on.arrange(value)}/>
      }
    </ul>
    <button on.click={rank_the_rest()}>"Rank them all, minimums first"</button>
  </div>
}

view NextStep(board: Board, ladder: AcceptedLadder, currency: Str, on.arrange: Rearrangement) {
  live level = ranked_count(board.turns, ladder.department_id)

  fn restore() {
    on.arrange(Rearrangement {
      turns: put_back(board.turns, ladder.department_id, ladder.former_places),
      news: "{ladder.department} has its places back.",
    })
  }

  step = ladder.steps.get(@level) else return

  <li>
    <div>
      <small><DepartmentName name={ladder.department} color={ladder.color}/></small>
      <strong>{step.title}</strong>
      <small class="number">"{level_name(@level)} · {money(step.amount, currency)}"</small>
      if @level == 0 and not ladder.former_places.is_empty() {
        <button class="link" on.click={restore()}>
          "Put the ladder back at {ladder.former_places.map(place => "{place + 1}").join(", ")}"
        </button>
      }
    </div>
    <button
      class="small"
      aria-label="Rank the next step of {ladder.department}"
      on.click={on.arrange(Rearrangement { turns: board.turns + [ladder.department_id] })}
    >
      <Icon name={icons.plus}/>"Rank"
    </button>
  </li>
}
