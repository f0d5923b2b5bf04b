// Small pieces that several screens draw.
import locale
import ../../src/budgets { ShownBudget }
import ../../src/state { Status }

pub fn money(amount: Int, currency: Str) -> Text { locale.money(amount, currency, decimals: 0) }

// For the width of a bar.
pub fn percent(part: Int, whole: Int) -> F64 {
  if whole == 0 { 0.0 } else { (F64(part) / F64(whole) * 10_000.0).round() / 100.0 }
}

// style.css has a class `color-N` for each of these.
const color_count = 10

pub fn color_class(color: Int) -> HtmlName { "color-{color % color_count}" }

pub view DepartmentName(name: Str, color: Int) {
  <span class="department {color_class(color)}">{name}</span>
}

table status_look(status: Status?) -> (Str, Literal) {
  none             => ("Not started", "muted")
  some(:draft)     => ("Draft", "muted")
  some(:handed_in) => ("Handed in", "primary")
  some(:returned)  => ("Returned", "warning")
  some(:accepted)  => ("Accepted", "success")
}

pub view StatusBadge(status: Status?) {
  (label, tone) = status_look(status)

  <span class="badge {tone}">{label}</span>
}

// Whether the next move is the head's.
pub fn is_awaited(status: Status?) -> Bool { status is none | some(:draft | :returned) }

// This goes at the end of a line of details.
pub view DueDate(budget: ShownBudget, is_waiting: Bool) {
  var today = locale.local_date(Clock.now())

  day = budget.terms.due else return

  " · "
  if is_waiting and budget.adopted_at is none and @today is some(today) and day < today {
    <span class="danger">"Overdue since {locale.date(day)}"</span>
  } else {
    <span>"Due {locale.date(day)}"</span>
  }
}

// One of the large figures in a `<dl class="stats">`, with a line of detail under it.
pub view Figure(label: Str, value: Str, children: view()) {
  <div><dt>{label}</dt><dd>{value}</dd><dd>children()</dd></div>
}

pub view BudgetBadge(adopted_at: Moment?) {
  if adopted_at is some(at) {
    <span class="badge success">"Adopted {locale.moment_date(at)}"</span>
  } else {
    <span class="badge">"Open"</span>
  }
}
