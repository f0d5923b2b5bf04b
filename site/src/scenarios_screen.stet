// A budget's scenarios, and how each differs from live.
import calls
import icons { Icon }
import widgets/dialog
import ../../src/comparison { ComparedScenario }
import ../../src/scenario
import ./addresses
import ./comparison_table { ComparisonTable }
import ./scenario_forms { NewScenarioDialog }
import ./shell { Shell }
import ./shift_lists { ShiftLists }

view ScenariosScreen(budget_id: Text) at "/budgets/{budget_id}/scenarios" in Shell {
  live page = await Server.comparison.one(budget_id)
  var is_adding = false

  <title>"Scenarios, {@page.budget.terms.name}"</title>
  <main class="flow">
    <header>
      <hgroup>
        <h1>"Scenarios"</h1>
        <p>"{@page.budget.terms.name} · Other totals and rankings, which heads can't see."</p>
      </hgroup>
      <button class="ghost" on.click={comparison_table.download(@page)}>
        <Icon name={icons.download}/>"Download"
      </button>
      <button class="primary" on.click={@is_adding = true}>
        <Icon name={icons.plus}/>"New scenario"
      </button>
    </header>
    <ComparisonTable page={@page}/>
    if @page.scenarios.is_empty() {
      <div class="empty">
        <Icon name={icons.git_compare}/>
        <h2>"There are no scenarios yet"</h2>
        <p>"Copy the live ranking to try another total or order, and compare them here."</p>
      </div>
    }
    for compared in @page.scenarios key compared.scenario.id.scenario_id {
      <ScenarioSection compared={compared} currency={@page.budget.currency}/>
    }
    if @is_adding {
      <NewScenarioDialog
        budget_id={budget_id}
        others={@page.scenarios.map(it => copy it.scenario)}
        on.close={@is_adding = false}
      />
    }
  </main>
}

view ScenarioSection(compared: ComparedScenario, currency: Str) {
  live name = compared.scenario.details.name
  live decision = calls.deciding_on(compared.scenario)

  fn delete() {
    if await dialog.confirm("Delete {@name}?", accept: "Delete it", is_destructive: true) {
      await Server.scenario.delete(@decision.seen)
    }
  }

  <section class="scenario">
    <header>
      <hgroup><h2>{@name}</h2></hgroup>
      <a
        class="button small"
        aria-label="Open {@name}"
        href={addresses.scenario(compared.scenario.id)}
      >
        "Open"
      </a>
      <button class="ghost small" aria-label="Delete {@name}" on.click={await delete()}>
        "Delete"
      </button>
    </header>
    <ShiftLists shift={compared.shift} currency={currency}/>
  </section>
}
