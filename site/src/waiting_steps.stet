// The next step of each accepted ladder that isn't all in the ranking yet.
import icons { Icon }
import ../../share/board { AcceptedLadder, Board }
import ../../share/lineup { Lineup }
import ../../share/steps { level_name }
import ../../share/turns { places_of, ranked_count, with_rest }
import ./labels { DepartmentName, money }
import ./ranked_list { Rearrangement }

pub view WaitingSteps(board: Board, currency: Str, on.arrange: Rearrangement) {
  live waiting = board.waiting()
  live lineup = board.lineup.fitted_to(board.turns)

  fn rank_the_rest() {
    news = "Added {@waiting.size.with_noun("step", "steps")} at the end, level by level."
    on.arrange(Rearrangement { turns: with_rest(board.turns, @waiting), news })
  }

  if @waiting.is_empty() { return }
  <div class="card stack waiting">
    <hgroup>
      <h2>"{@waiting.size.with_noun("step", "steps")} to rank"</h2>
      <p>"Which of these matters most?"</p>
    </hgroup>
    <ul class="list">
      for ladder in board.ladders {
        <NextStep
          board={board}
          lineup={@lineup}
          ladder={ladder}
          currency={currency}
          on.arrange={on.arrange(value)}
        />
      }
    </ul>
    <button on.click={rank_the_rest()}>"Rank them all, minimums first"</button>
  </div>
}

view NextStep(
  board: Board,
  lineup: Lineup,
  ladder: AcceptedLadder,
  currency: Str,
  on.arrange: Rearrangement,
) {
  live level = ranked_count(board.turns, ladder.department_id)

  step = ladder.steps.get(@level) else return

  <li>
    <div>
      <small><DepartmentName name={ladder.department} color={ladder.color}/></small>
      <strong>{step.title}</strong>
      <small class="number">"{level_name(@level)} · {money(step.amount, currency)}"</small>
      if lineup.out.has(ladder.department_id) {
        <PutBackButton lineup={lineup} ladder={ladder} on.arrange={on.arrange(value)}/>
      }
    </div>
    <button
      class="small"
      aria-label="Rank the next step of {ladder.department}"
      on.click={on.arrange(Rearrangement { turns: board.turns + [ladder.department_id] })}
    >
      <Icon name={icons.plus}/>"Rank"
    </button>
  </li>
}

view PutBackButton(lineup: Lineup, ladder: AcceptedLadder, on.arrange: Rearrangement) {
  live turns = lineup.after_putting_back(ladder.department_id, ladder.steps.size).ranking()
  live places = places_of(@turns, ladder.department_id)

  fn restore() {
    on.arrange(Rearrangement { turns: @turns, news: "{ladder.department} has its places back." })
  }

  <button class="link" on.click={restore()}>
    "Put the ladder back at {@places.map(place => "{place + 1}").join(", ")}"
  </button>
}
