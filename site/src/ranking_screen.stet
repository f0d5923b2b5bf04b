// Where a director weaves the steps into one list, and sees where the money runs out.
import calls { Edit, Seen }
import ../../share/funding { Total }
import ../../src/budgets
import ../../src/overview
import ../../src/ranking
import ../../src/state { Terms }
import ./adoption_button { AdoptionButton }
import ./budget_forms { BudgetEditor }
import ./labels { BudgetBadge }
import ./plan_page { NewRanking, PlanPage }
import ./shell { Shell }

view RankingScreen(budget_id: Text) at "/budgets/{budget_id}/ranking" in Shell {
  live page = await Server.ranking.one(budget_id)
  live everyone = await Server.overview.one(budget_id)
  live budget = @page.budget
  var is_editing = false
  live pending = Server.ranking.arrange.pending_for(budget_id)
    .map(sent => NewRanking { seen: sent.seen.value, turns: sent.turns })

  action save(change: NewRanking) {
    overlap if running

    // allow(unchecked-edit): the list keeps changing as they work, and any move can be reversed.
    await Server.ranking.arrange(budget_id, Seen.of(change.seen), change.turns)
  }

  fn set_total(total: Total) {
    terms = @budget.terms
    _ = await Server.budgets.update(budget_id, Edit.of(terms, Terms { ..terms, total }))
  }

  <title>"Ranking, {@budget.terms.name}"</title>
  <PlanPage
    budget={@budget}
    standings={@everyone.standings}
    saved={@page.board}
    pending={@pending}
    may_change={@budget.adopted_at is none}
    sheet_title={@budget.terms.name}
    edit_label="Edit budget"
    is_editing={edit @is_editing}
    on.save={save(value)}
    on.keep_total={await set_total(value)}
  >
    view heading() { "Ranking " <BudgetBadge adopted_at={@budget.adopted_at}/> }
    view last_button(is_unsaved) {
      <AdoptionButton budget={@budget} board={@page.board} is_disabled={is_unsaved}/>
    }
    view editor() {
      <BudgetEditor budget={@budget} on.close={@is_editing = false}/>
    }
  </PlanPage>
}
