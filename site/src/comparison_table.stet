// Live and each scenario side by side, as a table and as a spreadsheet.
import csv
import fields
import extra/data_table
import ../../share/plan_names { live_name }
import ../../src/comparison { Comparison, Funding }
import ./labels { DepartmentName, money }
import ./ranking_sheet

// `amounts` has live's and then each scenario's. Only a department's row has a color.
data Row { id: Text, label: Text, color: Int? = none, amounts: List<Int> }

Row is fields.Fields

fn rows_of(page: Comparison) -> List<Row> {
  columns: List<Funding> = [page.live] + page.scenarios.map(it => copy it.funding)
  departments = List.filled_by(page.departments.size, i => Row {
    id: page.departments[i].id,
    label: page.departments[i].name,
    color: page.departments[i].color,
    amounts: columns.map(it => it.by_department[i]),
  })

  departments + [
    Row { id: "total", label: "Total available", amounts: columns.map(it => it.total) },
    Row { id: "funded", label: "Funded", amounts: columns.map(it => it.funded) },
    Row { id: "left", label: "Left over", amounts: columns.map(it => it.total - it.funded) },
  ]
}

pub view ComparisonTable(page: Comparison) {
  live names: List<Text> =
    [Text(live_name)] + page.scenarios.map(it => Text(it.scenario.details.name))

  // A column of amounts goes by its position, since a scenario may have any name.
  live columns = [data_table.column("label", "Department", sortable: false, cell_class: "wrap")]
    + List.filled_by(
      @names.size,
      i => data_table.column("{i}", @names[i], numeric: true, has_data: false),
    )
  live rows = rows_of(page)

  // It's one page of all the rows, since a table with no pages would cut off names and amounts.
  live table =
    data_table.table(@rows, row => row.id, @columns, data_table.Query { page_size: @rows.size })

  <data_table.Table table={@table} label="Funding in each scenario" class="comparison pin-first">
    view cell(row, field) {
      if field.to_int() is some(column) {
        <Amount amounts={row.amounts} column={column} currency={page.budget.currency}/>
      } else if row.color is some(color) {
        <DepartmentName name={row.label} color={color}/>
      } else {
        <strong class="summary">{row.label}</strong>
      }
    }
  </data_table.Table>
}

view Amount(amounts: [Int], column: Int, currency: Str) {
  amount = amounts.get(column) else return
  difference = amount - amounts[0]

  <span class="amount">
    {money(amount, currency)}
    if difference > 0 {
      " " <small class="success">"+{money(difference, currency)}"</small>
    }
    if difference < 0 {
      " " <small class="danger">"−{money(-difference, currency)}"</small>
    }
  </span>
}

pub fn download(page: Comparison) {
  var sheet = csv.Writer.for_people(',', [:words])
  var heading: List<Text> = ["Department", "{live_name} ({page.budget.currency})"]
  for compared in page.scenarios {
    name = compared.scenario.details.name
    heading += ["{name} ({page.budget.currency})", "{name}: difference from live"]
  }

  sheet.write_row(heading)
  for row in rows_of(page) {
    var cells: List<Text> = [row.label, "{row.amounts[0]}"]
    for amount in row.amounts[1..] { cells += ["{amount}", "{amount - row.amounts[0]}"] }
    sheet.write_row(cells)
  }

  ranking_sheet.save(sheet, "{page.budget.terms.name}, scenarios")
}
