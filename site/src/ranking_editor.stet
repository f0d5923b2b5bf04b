// A ranking, with its figures and all the ways to change it, whether it's live or a scenario's.
import widgets/toasts
import ../../share/board { Basis, Board }
import ../../share/funding { Total }
import ../../src/overview { Standing }
import ./funding_summary { FundingBar, FundingFigures, UnfundedMinimums }
import ./labels { money }
import ./ranked_list { RankedList, Rearrangement }
import ./waiting_steps { WaitingSteps }

// A ranking to save, and what was on the screen when it was made.
pub data NewRanking { seen: Basis, turns: List<Text> }

// A change shows before it's saved, unless the ladders have changed and it's bound to be refused.
pub fn with_pending(saved: Board, seen: Basis, turns: [Text]) -> Board {
  if seen.revisions == saved.basis().revisions { Board { ..saved, turns } } else { saved }
}

pub fn with_trial(board: Board, trial_total: Total?) -> Board {
  Board { ..board, total: trial_total else board.total }
}

// `on.save` has to start an action. If it awaited, the button that was pressed would drop the next
// press until the save was over.
pub view RankingEditor(
  board: Board,
  edit trial_total: Total?,
  standings: [Standing],
  currency: Str,
  may_change: Bool,
  on.save: NewRanking,
  on.keep_total: Total,
) {
  live shown = with_trial(board, @trial_total)

  // A trial that had met the real total would otherwise come back when that next changed.
  task end_trial {
    run while @trial_total == board.total

    @trial_total = none
  }

  action save(seen: Basis, turns: List<Text>) {
    overlap if running

    await on.save(NewRanking { seen, turns }) catch error {
      arrange.stop()  // This takes down the news of it, or of a later change that was made on top.
      fail error
    }
  }

  action arrange(change: Rearrangement) {
    restart if running

    before = board.basis()
    save(before, change.turns)
    if change.news is some(news) and await toasts.show_with_button(news, "Undo") {
      save(Basis { ..before, turns: change.turns }, before.turns)
    }
  }

  <FundingFigures board={@shown} currency={currency}/>
  if not board.turns.is_empty() or @trial_total is not none {
    <div>
      <FundingBar
        board={@shown}
        real_total={board.total}
        currency={currency}
        on.slide={@trial_total = Total.of(value)}
      />
      <Trial
        real_total={board.total}
        total={edit @trial_total}
        currency={currency}
        may_keep={may_change}
        on.keep={await on.keep_total(value)}
      />
    </div>
    <UnfundedMinimums board={@shown} standings={standings}/>
  }
  <div class="with-aside">
    <RankedList
      board={@shown}
      is_open={may_change}
      is_trial={@shown.total != board.total}
      currency={currency}
      on.arrange={arrange(value)}
    />
    <aside class="stack">
      if may_change {
        <WaitingSteps board={board} currency={currency} on.arrange={arrange(value)}/>
      }
    </aside>
  </div>
}

view Trial(real_total: Int, edit total: Total?, currency: Str, may_keep: Bool, on.keep: Total) {
  fn keep(tried: Total) {
    await on.keep(tried)
    @total = none
  }

  <div class="row trial">
    if @total is some(tried) and tried != real_total {
      <strong>
        "You're trying {money(tried, currency)} in place of {money(real_total, currency)}."
      </strong>
      <button class="small ghost end" on.click={@total = none}>"Put the line back"</button>
      if may_keep {
        <button class="small" on.click={await keep(tried)}>"Make it the total"</button>
      }
    } else {
      <small class="muted end">
        "Slide the red line to try another total. Nobody else sees it move."
      </small>
    }
  </div>
}
