// Small pieces that several screens draw.

// style.css has a class `color-N` for each of these.
const color_count = 10

pub fn color_class(color: Int) -> HtmlName { "color-{color % color_count}" }

pub view DepartmentName(name: Str, color: Int) {
  <span class="department {color_class(color)}">{name}</span>
}
