// Where a director works on a scenario, in the same way as on the live ranking.
import calls { Edit, Seen }
import icons { Icon }
import ../../share/funding { Total }
import ../../src/overview
import ../../src/scenario { ScenarioDetails }
import ../../src/state { ScenarioId }
import ./publish_button { PublishButton }
import ./ranking_editor { NewRanking, RankingEditor, with_pending, with_trial }
import ./ranking_sheet
import ./scenario_forms { ScenarioEditor }
import ./shell { Shell }

view ScenarioScreen(
  budget_id: Text,
  scenario_id: Text,
) at "/budgets/{budget_id}/scenarios/{scenario_id}" in Shell {
  live page = await Server.scenario.one(ScenarioId { budget_id, scenario_id })
  live everyone = await Server.overview.one(budget_id)
  live budget = @page.budget
  live id = @page.scenario.id
  live name = @page.scenario.details.name
  live is_adopted = @budget.adopted_at is not none
  var is_editing = false
  var trial_total: Total? = none

  live board = match Server.scenario.arrange.pending_for(@id) {
    some(sent) => with_pending(@page.board, sent.seen.value, sent.turns)
    none => copy @page.board
  }

  action save(change: NewRanking) {
    overlap if running

    // allow(unchecked-edit): the list keeps changing as they work, and any move can be reversed.
    await Server.scenario.arrange(@id, Seen.of(change.seen), change.turns)
  }

  fn set_total(total: Total) {
    details = @page.scenario.details
    _ = await Server.scenario.update(@id, Edit.of(details, ScenarioDetails { ..details, total }))
  }

  <title>"{@name}, a scenario for {@budget.terms.name}"</title>
  <main class="flow">
    <header>
      <hgroup>
        <h1>"{@name} " <span class="badge warning">"Scenario"</span></h1>
        <p>"{@budget.terms.name} · Steps are funded from the top, until one doesn't fit."</p>
      </hgroup>
      <button
        class="ghost"
        on.click={ranking_sheet.download(
          @budget,
          @page.board,
          "{@budget.terms.name}, scenario {@name}",
        )}
      >
        <Icon name={icons.download}/>"Download"
      </button>
      if @page.scenario.may_change {
        <button class="ghost" on.click={(@is_editing, @trial_total) = (true, none)}>
          <Icon name={icons.pencil}/>"Edit scenario"
        </button>
      }

      // What's published has to be what's on the screen.
      <PublishButton
        id={@id}
        currency={@budget.currency}
        is_disabled={@is_adopted or with_trial(@board, @trial_total) != @page.board}
      />
    </header>
    <div class="alert">
      <Icon name={icons.eye_off}/>
      <span>
        "This is a scenario, not the live ranking. Heads can't see it."
        if not @page.scenario.may_change {
          " It keeps what publishing replaced, so only a copy of it can be changed."
        }
        if @is_adopted {
          " It can't be published until the adopted budget is reopened."
        }
      </span>
    </div>
    <RankingEditor
      board={@board}
      trial_total={edit @trial_total}
      standings={@everyone.standings}
      currency={@budget.currency}
      may_change={@page.scenario.may_change}
      on.save={save(value)}
      on.keep_total={await set_total(value)}
    />
    if @is_editing {
      <ScenarioEditor
        shown={@page.scenario}
        currency={@budget.currency}
        on.close={@is_editing = false}
      />
    }
  </main>
}
