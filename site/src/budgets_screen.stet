// The list of budgets.
import calls
import icons { Icon }
import locale
import extra/data_table
import widgets/dialog
import ../../src/account
import ../../src/budgets { ShownBudget }
import ./addresses
import ./budget_forms { BudgetEditor, NewBudgetDialog }
import ./labels { BudgetBadge, money }
import ./shell { Shell }

view BudgetsScreen() at "/budgets" in Shell {
  live me = await Server.account.me()
  live listed = await Server.budgets.list()
  live columns = [
    data_table.column("terms.name", "Budget"),
    data_table.column("adopted_at", "Status"),
    data_table.column("terms.due", "Ladders due"),
    data_table.column("terms.total", "Available"),
    data_table.actions_column("Actions", width: 160),
  ]
  live table = data_table.table(@listed, budget => budget.id, @columns, is_paged: false)
  var is_adding = false
  var editing_id: Text? = none

  <title>"Budgets"</title>
  <main class="flow">
    <header>
      <hgroup>
        <h1>"Budgets"</h1>
        <p>"Each is one round of requests, with its own ladders and ranking."</p>
      </hgroup>
      if @me.is_director {
        <button class="primary" on.click={@is_adding = true}>
          <Icon name={icons.plus}/>"Open a budget"
        </button>
      }
    </header>
    <data_table.Table table={@table} label="Budgets" empty="There are no budgets to show yet.">
      view cell(budget, field) {
        match field {
          "terms.name" => <a href={addresses.start(@me, budget.id)}>{budget.terms.name}</a>
          "adopted_at" => <BudgetBadge adopted_at={budget.adopted_at}/>
          "terms.due" => if budget.terms.due is some(due) {
            "{locale.date(due)}"
          } else {
            "No date"
          }
          "terms.total" => "{money(budget.terms.total, budget.currency)}"
          else => if @me.is_director and budget.adopted_at is none {
            <BudgetButtons budget={budget} on.edit={@editing_id = budget.id}/>
          }
        }
      }
    </data_table.Table>
    if @is_adding { <NewBudgetDialog on.close={@is_adding = false}/> }
    if @listed.first_where(budget => budget.id == @editing_id) is some(budget) {
      <BudgetEditor budget={budget} on.close={@editing_id = none}/>
    }
  </main>
}

view BudgetButtons(budget: ShownBudget, on.edit) {
  live name = budget.terms.name
  live decision = calls.deciding_on(budget)

  fn delete() {
    detail = "Any scenarios that it has go with it."
    if await dialog.confirm("Delete {@name}?", detail, accept: "Delete it", is_destructive: true) {
      await Server.budgets.delete(@decision.seen)
    }
  }

  <button class="ghost small" aria-label="Edit {@name}" on.click={on.edit()}>"Edit"</button>
  <button class="ghost small" aria-label="Delete {@name}" on.click={await delete()}>
    "Delete"
  </button>
}
