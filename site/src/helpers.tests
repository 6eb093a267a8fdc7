import test_tabs { BrowserTab, css }

// Reads back the table that has this label, with " | " between the cells of each line.
pub fn lines_of(tab: BrowserTab, label: Str) -> List<Text> {
  width = tab.count(css("table[aria-label='{label}'] thead th"))
  cells = tab.texts(css("table[aria-label='{label}'] tbody tr:has(.figure) > *"))
  cells.chunks(max(width, 1)).map(line => line.join(" | "))
}

// Reads back the words in each box of the family charts.
pub fn tiles(tab: BrowserTab) -> List<Text> {
  words = tab.texts(css(".tile text"))
  words.chunks(3).map(tile => tile.filter(word => not word.is_empty()).join(" "))
}
