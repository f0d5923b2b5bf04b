// The ranking as a spreadsheet.
import browser
import csv
import ../../share/board { Board }
import ../../share/steps { level_name }
import ../../src/budgets { ShownBudget }

// Excel garbles accented letters in a file that doesn't start with this.
const byte_order_mark = "\u{feff}"

pub fn download(budget: ShownBudget, board: Board, title: Str) {
  var sheet = csv.Writer.for_people(',', [:general, :words, :words, :words, :words])
  heading: List<Text> = [
    "Rank", "Department", "Level", "Step", "What it buys",
    "Amount ({budget.currency})", "Running total", "Funded",
  ]
  sheet.write_row(heading)
  for line in board.lines() {
    cells: List<Text> = [
      "{line.place + 1}",
      line.department,
      level_name(line.rung.level),
      line.step.title,
      line.step.buys,
      "{line.step.amount}",
      "{line.running_total}",
      if line.is_funded { "Yes" } else { "No" },
    ]
    sheet.write_row(cells)
  }

  save(sheet, title)
}

pub fn save(take sheet: csv.Writer, title: Str) {
  Files.download(File(["{byte_order_mark}{sheet.take_text()}"], "{title}.csv"))
}
