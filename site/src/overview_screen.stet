// The directors' list of every department's ladder.
import extra/data_table
import ../../src/overview { Standing }
import ./addresses
import ./labels { DepartmentName, DueDate, Figure, StatusBadge, is_awaited, money }
import ./shell { Shell }

view OverviewScreen(budget_id: Text) at "/budgets/{budget_id}/ladders" in Shell {
  live page = await Server.overview.one(budget_id)
  live budget = @page.budget
  live columns = [
    data_table.column("department", "Department"),
    data_table.column("status", "Status", cell_class: "card-top"),
    data_table.column("head_name", "Head"),
    data_table.column("minimum", "Minimum"),
    data_table.column("asked", "Asked in all"),
    data_table.column("funded", "Funded"),
  ]
  live table =
    data_table.table(@page.standings, it => it.id.department_id, @columns, is_paged: false)

  <title>"Ladders, {@budget.terms.name}"</title>
  <main class="flow">
    <header>
      <hgroup>
        <h1>"Ladders"</h1>
        <p>
          {@budget.terms.name}
          <DueDate budget={@budget} is_waiting={@page.standings.any(it => is_awaited(it.status))}/>
        </p>
      </hgroup>
    </header>
    <Totals standings={@page.standings} total={@budget.terms.total} currency={@budget.currency}/>
    <data_table.Table
      table={@table}
      label="Ladders"
      empty="Each department that you add is listed here."
    >
      view cell(standing, field) {
        <Cell standing={standing} field={field} currency={@budget.currency}/>
      }
    </data_table.Table>
  </main>
}

view Totals(standings: [Standing], total: Int, currency: Str) {
  <dl class="stats">
    <Figure label="To review" value="{standings.count(it => it.status == :handed_in)}">
      "{standings.count(it => it.status == :accepted)} accepted, "
      "{standings.count(it => is_awaited(it.status))} still to come"
    </Figure>
    <Figure label="Minimums" value={money(standings.sum(it => it.minimum else 0), currency)}>
      "Not counting drafts"
    </Figure>
    <Figure label="Asked in all" value={money(standings.sum(it => it.asked else 0), currency)}>
      "With every extra"
    </Figure>
    <Figure label="Available" value={money(total, currency)}>
      "For {standings.size.with_noun("department", "departments")}"
    </Figure>
  </dl>
}

view Cell(standing: Standing, field: Str, currency: Str) {
  match field {
    "department" => <a class="row-link" href={addresses.ladder(standing.id)}>
      <DepartmentName name={standing.department} color={standing.color}/>
    </a>
    "status" => <StatusBadge status={standing.status}/>
    "head_name" => "{standing.head_name else "No head yet"}"
    "minimum" => "{money_or_dash(standing.minimum, currency)}"
    "asked" => "{money_or_dash(standing.asked, currency)}"
    else => "{money_or_dash(standing.funded, currency)}"
  }
}

fn money_or_dash(amount: Int?, currency: Str) -> Text {
  amount.map(it => money(it, currency)) else "–"
}
