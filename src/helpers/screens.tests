// Reads back what a screen shows.
import test_tabs { BrowserTab, css }

// Each row of the table that's inside `selector`, with bars between its cells.
pub fn rows(tab: BrowserTab, selector: Str, columns: Int) -> List<Text> {
  cells = tab.texts(css("{selector} tbody :is(th, td)"))
  List.filled_by(cells.size / columns, i => cells[i * columns..(i + 1) * columns].join(" | "))
}
