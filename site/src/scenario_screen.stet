// Where a director works on a scenario, in the same way as on the live ranking.
import calls { Edit, Seen }
import icons { Icon }
import ../../share/funding { Total }
import ../../src/overview
import ../../src/scenario { ScenarioDetails }
import ../../src/state { ScenarioId }
import ./plan_page { NewRanking, PlanPage }
import ./publish_button { PublishButton }
import ./scenario_forms { ScenarioEditor }
import ./shell { Shell }

view ScenarioScreen(
  budget_id: Text,
  scenario_id: Text,
) at "/budgets/{budget_id}/scenarios/{scenario_id}" in Shell {
  live page = await Server.scenario.one(ScenarioId { budget_id, scenario_id })
  live everyone = await Server.overview.one(budget_id)
  live budget = @page.budget
  live id = @page.scenario.id
  live name = @page.scenario.details.name
  live is_adopted = @budget.adopted_at is not none
  var is_editing = false
  live pending = Server.scenario.arrange.pending_for(@id)
    .map(sent => NewRanking { seen: sent.seen.value, turns: sent.turns })

  action save(change: NewRanking) {
    overlap if running

    // allow(unchecked-edit): the list keeps changing as they work, and any move can be reversed.
    await Server.scenario.arrange(@id, Seen.of(change.seen), change.turns)
  }

  fn set_total(total: Total) {
    details = @page.scenario.details
    _ = await Server.scenario.update(@id, Edit.of(details, ScenarioDetails { ..details, total }))
  }

  <title>"{@name}, a scenario for {@budget.terms.name}"</title>
  <PlanPage
    budget={@budget}
    standings={@everyone.standings}
    saved={@page.board}
    pending={@pending}
    may_change={@page.scenario.may_change}
    sheet_title="{@budget.terms.name}, scenario {@name}"
    edit_label="Edit scenario"
    is_editing={edit @is_editing}
    on.save={save(value)}
    on.keep_total={await set_total(value)}
  >
    view heading() { "{@name} " <span class="badge warning">"Scenario"</span> }
    view last_button(is_unsaved) {
      <PublishButton id={@id} currency={@budget.currency} is_disabled={is_unsaved or @is_adopted}/>
    }
    view notice() {
      <div class="alert">
        <Icon name={icons.eye_off}/>
        <span>
          "This is a scenario, not the live ranking. Heads can't see it."
          if not @page.scenario.may_change {
            " It keeps what publishing replaced, so only a copy of it can be changed."
          }
          if @is_adopted {
            " It can't be published until the adopted budget is reopened."
          }
        </span>
      </div>
    }
    view editor() {
      <ScenarioEditor
        shown={@page.scenario}
        currency={@budget.currency}
        on.close={@is_editing = false}
      />
    }
  </PlanPage>
}
