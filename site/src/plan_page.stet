// The page for a plan, whether that's live or a scenario: its ranking, its figures, and all the
// ways to change it. The two screens give it only what differs between them.
import icons { Icon }
import widgets/toasts
import ../../share/board { Basis, Board }
import ../../share/funding { Total }
import ../../src/budgets { ShownBudget }
import ../../src/overview { Standing }
import ./funding_summary { FundingBar, FundingFigures, UnfundedMinimums }
import ./labels { money }
import ./ranked_list { RankedList, Rearrangement }
import ./ranking_sheet
import ./waiting_steps { WaitingSteps }

// A ranking to save, and what was on the screen when it was made.
pub data NewRanking { seen: Basis, turns: List<Text> }

// A change shows before it's saved, unless the ladders have changed and it's bound to be refused.
fn with_pending(saved: Board, pending: NewRanking?) -> Board {
  if pending is some(sent) and sent.seen.revisions == saved.basis().revisions {
    Board { ..saved, turns: sent.turns }
  } else {
    saved
  }
}

// `last_button` adopts or publishes. It's told whether the screen shows something that isn't saved,
// since what's decided on has to be what's on the screen.
//
// `on.save` has to start an action. If it awaited, the button that was pressed would drop the next
// press until the save was over.
pub view PlanPage(
  budget: ShownBudget,
  standings: [Standing],
  saved: Board,
  pending: NewRanking?,
  may_change: Bool,
  sheet_title: Str,
  edit_label: Str,
  heading: view(),
  last_button: view(Bool),
  notice: view() = view() {},
  editor: view(),
  edit is_editing: Bool,
  on.save: NewRanking,
  on.keep_total: Total,
) {
  var trial_total: Total? = none
  live board = with_pending(saved, pending)
  live shown = Board { ..@board, total: @trial_total else saved.total }
  live currency = budget.currency

  // A trial that had met the real total would otherwise come back when that next changed.
  task end_trial {
    run while @trial_total == saved.total

    @trial_total = none
  }

  action save(seen: Basis, turns: List<Text>) {
    overlap if running

    await on.save(NewRanking { seen, turns }) catch error {
      arrange.stop()  // This takes down the news of it, or of a later change that was made on top.
      fail error
    }
  }

  action arrange(change: Rearrangement) {
    restart if running

    before = @board.basis()
    save(before, change.turns)
    if change.news is some(news) and await toasts.show_with_button(news, "Undo") {
      save(Basis { ..before, turns: change.turns }, before.turns)
    }
  }

  <main class="flow">
    <header>
      <hgroup>
        <h1>heading()</h1>
        <p>"{budget.terms.name} · Steps are funded from the top, until one doesn't fit."</p>
      </hgroup>
      <button class="ghost" on.click={ranking_sheet.download(budget, saved, sheet_title)}>
        <Icon name={icons.download}/>"Download"
      </button>
      if may_change {
        <button class="ghost" on.click={(@is_editing, @trial_total) = (true, none)}>
          <Icon name={icons.pencil}/>{edit_label}
        </button>
      }
      last_button(@shown != saved)
    </header>
    notice()
    <FundingFigures board={@shown} currency={@currency}/>
    if not @board.turns.is_empty() or @trial_total is not none {
      <div>
        <FundingBar
          board={@shown}
          real_total={saved.total}
          currency={@currency}
          on.slide={@trial_total = Total.of(value)}
        />
        <Trial
          real_total={saved.total}
          total={edit @trial_total}
          currency={@currency}
          may_keep={may_change}
          on.keep={await on.keep_total(value)}
        />
      </div>
      <UnfundedMinimums board={@shown} standings={standings}/>
    }
    <div class="with-aside">
      <RankedList
        board={@shown}
        is_open={may_change}
        is_trial={@shown.total != saved.total}
        currency={@currency}
        on.arrange={arrange(value)}
      />
      <aside class="stack">
        if may_change {
          <WaitingSteps board={@board} currency={@currency} on.arrange={arrange(value)}/>
        }
      </aside>
    </div>
    if @is_editing { editor() }
  </main>
}

view Trial(real_total: Int, edit total: Total?, currency: Str, may_keep: Bool, on.keep: Total) {
  fn keep(tried: Total) {
    await on.keep(tried)
    @total = none
  }

  <div class="row trial">
    if @total is some(tried) and tried != real_total {
      <strong>
        "You're trying {money(tried, currency)} in place of {money(real_total, currency)}."
      </strong>
      <button class="small ghost end" on.click={@total = none}>"Put the line back"</button>
      if may_keep {
        <button class="small" on.click={await keep(tried)}>"Make it the total"</button>
      }
    } else {
      <small class="muted end">
        "Slide the red line to try another total. Nobody else sees it move."
      </small>
    }
  </div>
}
