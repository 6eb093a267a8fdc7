import test_tabs { BrowserTab, css, open_tab }

// Reads back the table that has this label, with " | " between the cells of each line.
pub fn lines_of(tab: BrowserTab, label: Str) -> List<Text> {
  width = tab.count(css("table[aria-label='{label}'] thead th"))
  cells = tab.texts(css("table[aria-label='{label}'] tbody tr:has(.figure) > *"))
  cells.chunks(max(width, 1)).map(line => line.join(" | "))
}

// Reads back the words in each box of the family charts.
pub fn tiles(tab: BrowserTab) -> List<Text> {
  words = tab.texts(css(".tile text"))
  words.chunks(3).map(tile => tile.filter(word => not word.is_empty()).join(" "))
}

pub fn open_entry() -> BrowserTab {
  tab = open_tab("/")
  tab.click("Enter")
  tab
}

// Types in a field, and presses Enter so that it's saved.
pub fn fill(tab: BrowserTab, target: Str, text: Str) {
  tab.type(target, text)
  tab.press("enter")
}
