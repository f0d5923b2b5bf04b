// Where a director weaves the steps into one list, and sees where the money runs out.
import calls { Seen }
import widgets/toasts
import ../../share/board { Basis, Board }
import ../../src/ranking
import ./budget_forms { BudgetEditor }
import ./ranked_list { RankedList, Rearrangement }
import ./shell { Shell }
import ./waiting_steps { WaitingSteps }

view RankingScreen(budget_id: Text) at "/budgets/{budget_id}/ranking" in Shell {
  live page = await Server.ranking.one(budget_id)
  live budget = @page.budget
  var is_editing = false

  // A change shows before it's saved, unless the ladders have changed and it's bound to be refused.
  live board = match Server.ranking.arrange.pending_for(budget_id) {
    some(sent) if sent.seen.value.revisions == @page.board.basis().revisions => Board {
      ..@page.board,
      turns: sent.turns,
    }
    else => copy @page.board
  }

  fn save(basis: Basis, turns: [Text]) {
    // allow(unchecked-edit): the list keeps changing as they work, and any move can be reversed.
    Server.ranking.arrange(budget_id, Seen.of(basis), turns)
  }

  action arrange(change: Rearrangement) {
    restart if running

    before = @board.basis()
    save(before, change.turns)
    if change.news is some(news) and await toasts.show_with_button(news, "Undo") {
      save(Basis { ..before, turns: change.turns }, before.turns)
    }
  }

  <title>"Ranking, {@budget.terms.name}"</title>
  <main class="flow">
    <header>
      <hgroup>
        <h1>"Ranking"</h1>
        <p>"{@budget.terms.name} · Steps are funded from the top, until one doesn't fit."</p>
      </hgroup>
      <button on.click={@is_editing = true}>"Edit budget"</button>
    </header>
    <div class="with-aside">
      <RankedList board={@board} currency={@budget.currency} on.arrange={arrange(value)}/>
      <aside class="stack">
        <WaitingSteps board={@board} currency={@budget.currency} on.arrange={arrange(value)}/>
      </aside>
    </div>
    if @is_editing {
      <BudgetEditor budget={@budget} on.close={@is_editing = false}/>
    }
  </main>
}
