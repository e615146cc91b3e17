// Reads back what a screen shows.
import test_tabs { BrowserTab, css }

// Each row of the table that's inside `selector`, with bars between its cells.
pub fn rows(tab: BrowserTab, selector: Str, columns: Int) -> List<Text> {
  cells = tab.texts(css("{selector} tbody :is(th, td)"))
  List.filled_by(cells.size / columns, i => cells[i * columns..(i + 1) * columns].join(" | "))
}

// The plan's headline, each change with its head count and cost, and the total.
pub fn plan_on(tab: BrowserTab) -> List<Text> {
  cells = tab.texts(css(".changes li :is(strong, .head-count, .made-up, .number)"))
  changes = List.filled_by(cells.size / 4, i => cells[i * 4..(i + 1) * 4].join(" | "))
  tab.texts(css(".night h2")) + changes + tab.texts(css(".total b"))
}

// Opens a head count's list, and comes back to the plan.
pub fn names_behind(tab: BrowserTab, head_count: Str) -> List<Text> {
  tab.click(head_count)
  names = tab.texts(css(".paid-for tbody a[href^='/']"))
  tab.click("The plan")
  names
}
