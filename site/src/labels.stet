// Small pieces that several screens draw.
import locale

pub fn money(amount: Int, currency: Str) -> Text { locale.money(amount, currency, decimals: 0) }

// style.css has a class `color-N` for each of these.
const color_count = 10

pub fn color_class(color: Int) -> HtmlName { "color-{color % color_count}" }

pub view DepartmentName(name: Str, color: Int) {
  <span class="department {color_class(color)}">{name}</span>
}
