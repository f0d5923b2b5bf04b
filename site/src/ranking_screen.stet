// Where a director weaves the steps into one list, and sees where the money runs out.
import calls { Edit, Seen }
import icons { Icon }
import ../../share/funding { Total }
import ../../src/budgets
import ../../src/overview
import ../../src/ranking
import ../../src/state { Terms }
import ./adoption_button { AdoptionButton }
import ./budget_forms { BudgetEditor }
import ./labels { BudgetBadge }
import ./ranking_editor { NewRanking, RankingEditor, with_pending, with_trial }
import ./ranking_sheet
import ./shell { Shell }

view RankingScreen(budget_id: Text) at "/budgets/{budget_id}/ranking" in Shell {
  live page = await Server.ranking.one(budget_id)
  live everyone = await Server.overview.one(budget_id)
  live budget = @page.budget
  live is_open = @budget.adopted_at is none
  var is_editing = false
  var trial_total: Total? = none

  live board = match Server.ranking.arrange.pending_for(budget_id) {
    some(sent) => with_pending(@page.board, sent.seen.value, sent.turns)
    none => copy @page.board
  }

  action save(change: NewRanking) {
    overlap if running

    // allow(unchecked-edit): the list keeps changing as they work, and any move can be reversed.
    await Server.ranking.arrange(budget_id, Seen.of(change.seen), change.turns)
  }

  fn set_total(total: Total) {
    terms = @budget.terms
    _ = await Server.budgets.update(budget_id, Edit.of(terms, Terms { ..terms, total }))
  }

  <title>"Ranking, {@budget.terms.name}"</title>
  <main class="flow">
    <header>
      <hgroup>
        <h1>"Ranking " <BudgetBadge adopted_at={@budget.adopted_at}/></h1>
        <p>"{@budget.terms.name} · Steps are funded from the top, until one doesn't fit."</p>
      </hgroup>
      <button
        class="ghost"
        on.click={ranking_sheet.download(@budget, @page.board, @budget.terms.name)}
      >
        <Icon name={icons.download}/>"Download"
      </button>
      if @is_open {
        <button class="ghost" on.click={(@is_editing, @trial_total) = (true, none)}>
          <Icon name={icons.pencil}/>"Edit budget"
        </button>
      }

      // What's adopted has to be what's on the screen.
      <AdoptionButton
        budget={@budget}
        board={@page.board}
        is_disabled={with_trial(@board, @trial_total) != @page.board}
      />
    </header>
    <RankingEditor
      board={@board}
      trial_total={edit @trial_total}
      standings={@everyone.standings}
      currency={@budget.currency}
      may_change={@is_open}
      on.save={save(value)}
      on.keep_total={await set_total(value)}
    />
    if @is_editing {
      <BudgetEditor budget={@budget} on.close={@is_editing = false}/>
    }
  </main>
}
