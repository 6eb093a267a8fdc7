// Reading back what the page shows.
import test_tabs { BrowserTab, css }
import ../rules/estate { Estate }

// Reads back the table that has this label, with " | " between the cells of each line.
pub fn lines_of(tab: BrowserTab, label: Str) -> List<Text> {
  width = tab.count(css("table[aria-label='{label}'] thead th"))
  cells = tab.texts(css("table[aria-label='{label}'] tbody tr:has(.figure) > *"))
  cells.chunks(max(width, 1)).map(line => line.join(" | "))
}

// Reads back the words in each box of the family charts.
pub fn tiles(tab: BrowserTab) -> List<Text> {
  words = tab.texts(css(".tile text"))
  words.chunks(3).map(tile => tile.filter(word => not word.is_empty()).join(" "))
}

pub fn assets_total(tab: BrowserTab) -> Text {
  tab.texts(css("[aria-label=Assets] .subtotal")).join(" ")
}

// The estate that a reload would show.
pub fn kept(tab: BrowserTab) -> Estate? { estate.read(try tab.stored(:local, "estate")) }

// The warnings that are showing, each up to the end of "wasn’t saved for Savings".
pub fn refusals_shown(tab: BrowserTab) -> List<Text> {
  tab.texts(css(".toast")).map(text => text.cut_text(". ").0)
}

// The statement's "Who gets the remainder". It leaves the tab on Enter.
pub fn totals_on_statement(tab: BrowserTab) -> List<Text> {
  tab.click("Statement")
  lines = lines_of(tab, "Who gets the remainder")
  tab.click("Enter")
  lines
}

// Goes to the step that has this title, and reads its explanation.
pub fn explanation_of(tab: BrowserTab, title: Str) -> Text {
  tab.click("Step through")
  tab.click(css(".step-title", text: title))
  tab.texts(css(".narration p")).join(" ")
}

// The sum that an explanation says isn't in hand, or "" if it says nothing of that.
pub fn said_not_in_hand(explanation: Str) -> Text {
  (before, some(_)) = explanation.cut_text(" isn’t in hand") else return ""
  before.cut_last(' ').1 else before
}

// The same, of each class on the statement.
pub fn not_in_hand_on_statement(tab: BrowserTab) -> List<Text> {
  tab.click("Statement")
  tab.texts(css("article section", showing: "This class is due")).map(it => said_not_in_hand(it))
}
