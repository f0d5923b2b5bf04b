// Where a director weaves the steps into one list, and sees where the money runs out.
import calls { Edit, Seen }
import icons { Icon }
import widgets/toasts
import ../../share/board { Basis, Board }
import ../../share/funding { Total }
import ../../src/budgets { ShownBudget }
import ../../src/overview
import ../../src/ranking
import ../../src/state { Terms }
import ./adoption_button { AdoptionButton }
import ./budget_forms { BudgetEditor }
import ./funding_summary { FundingBar, FundingFigures, UnfundedMinimums }
import ./labels { BudgetBadge, money }
import ./ranked_list { RankedList, Rearrangement }
import ./ranking_sheet
import ./shell { Shell }
import ./waiting_steps { WaitingSteps }

view RankingScreen(budget_id: Text) at "/budgets/{budget_id}/ranking" in Shell {
  live page = await Server.ranking.one(budget_id)
  live everyone = await Server.overview.one(budget_id)
  live budget = @page.budget
  live is_open = @budget.adopted_at is none
  var is_editing = false
  var trial_total: Total? = none

  // A change shows before it's saved, unless the ladders have changed and it's bound to be refused.
  live board = match Server.ranking.arrange.pending_for(budget_id) {
    some(sent) if sent.seen.value.revisions == @page.board.basis().revisions => Board {
      ..@page.board,
      turns: sent.turns,
    }
    else => copy @page.board
  }

  live shown = Board { ..@board, total: @trial_total else @budget.terms.total }

  action save(basis: Basis, turns: List<Text>) {
    overlap if running

    // allow(unchecked-edit): the list keeps changing as they work, and any move can be reversed.
    await Server.ranking.arrange(budget_id, Seen.of(basis), turns) catch error {
      arrange.stop()  // This takes down the news of it, or of a later change that was made on top.
      fail error
    }
  }

  action arrange(change: Rearrangement) {
    restart if running

    before = @board.basis()
    save(before, change.turns)
    if change.news is some(news) and await toasts.show_with_button(news, "Undo") {
      save(Basis { ..before, turns: change.turns }, before.turns)
    }
  }

  <title>"Ranking, {@budget.terms.name}"</title>
  <main class="flow">
    <header>
      <hgroup>
        <h1>"Ranking " <BudgetBadge adopted_at={@budget.adopted_at}/></h1>
        <p>"{@budget.terms.name} · Steps are funded from the top, until one doesn't fit."</p>
      </hgroup>
      <button class="ghost" on.click={ranking_sheet.download(@budget, @page.board)}>
        <Icon name={icons.download}/>"Download"
      </button>
      if @is_open {
        <button class="ghost" on.click={(@is_editing, @trial_total) = (true, none)}>
          <Icon name={icons.pencil}/>"Edit budget"
        </button>
      }

      // What's adopted has to be what's on the screen.
      <AdoptionButton budget={@budget} board={@page.board} is_disabled={@shown != @page.board}/>
    </header>
    <FundingFigures board={@shown} currency={@budget.currency}/>
    if not @board.turns.is_empty() or @trial_total is not none {
      <div>
        <FundingBar
          board={@shown}
          real_total={@board.total}
          currency={@budget.currency}
          on.slide={@trial_total = Total.of(value)}
        />
        <Trial budget={@budget} total={edit @trial_total}/>
      </div>
      <UnfundedMinimums board={@shown} standings={@everyone.standings}/>
    }
    <div class="with-aside">
      <RankedList
        board={@shown}
        is_open={@is_open}
        currency={@budget.currency}
        on.arrange={arrange(value)}
      />
      <aside class="stack">
        if @is_open {
          <WaitingSteps board={@board} currency={@budget.currency} on.arrange={arrange(value)}/>
        }
      </aside>
    </div>
    if @is_editing {
      <BudgetEditor budget={@budget} on.close={@is_editing = false}/>
    }
  </main>
}

view Trial(budget: ShownBudget, edit total: Total?) {
  fn keep(tried: Total) {
    _ = await Server.budgets.update(budget.id, Edit.of(budget.terms, Terms {
      ..budget.terms,
      total: tried,
    }))

    @total = none
  }

  <div class="row trial">
    if @total is some(tried) and tried != budget.terms.total {
      <strong>
        "You're trying {money(tried, budget.currency)} in place of {money(budget.terms.total, budget.currency)}."
      </strong>
      <button class="small ghost end" on.click={@total = none}>"Put the line back"</button>
      if budget.adopted_at is none {
        <button class="small" on.click={await keep(tried)}>"Make it the total"</button>
      }
    } else {
      <small class="muted end">
        "Slide the red line to try another total. Nobody else sees it move."
      </small>
    }
  </div>
}
