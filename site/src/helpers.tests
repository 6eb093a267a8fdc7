import test_tabs { BrowserTab, css, open_tab, wait }
import ./rules/apportionment { fraction, shares_of, typed }
import ./rules/entries { Class, Entry, Kind, Money }
import ./rules/estate { Estate }
import ./rules/example { example }
import ./rules/parts { Part }
import ./rules/will { Taker }

// Reads back the table that has this label, with " | " between the cells of each line.
pub fn lines_of(tab: BrowserTab, label: Str) -> List<Text> {
  width = tab.count(css("table[aria-label='{label}'] thead th"))
  cells = tab.texts(css("table[aria-label='{label}'] tbody tr:has(.figure) > *"))
  cells.chunks(max(width, 1)).map(line => line.join(" | "))
}

// Reads back the words in each box of the family charts.
pub fn tiles(tab: BrowserTab) -> List<Text> {
  words = tab.texts(css(".tile text"))
  words.chunks(3).map(tile => tile.filter(word => not word.is_empty()).join(" "))
}

pub fn open_entry() -> BrowserTab {
  tab = open_tab("/")
  tab.click("Enter")
  tab
}

// Types in a field, and presses Enter so that it's saved.
pub fn fill(tab: BrowserTab, target: Str, text: Str) {
  tab.type(target, text)
  tab.press("enter")
}

pub fn leave_for(tab: BrowserTab, time: Duration) {
  tab.hide()
  wait(time)
  tab.show()
}

// The warnings that are showing, each up to the end of "wasn’t saved for Savings".
pub fn refusals_shown(tab: BrowserTab) -> List<Text> {
  tab.texts(css(".toast")).map(text => text.cut_text(". ").0)
}

pub fn open_estate(given: Estate) -> BrowserTab {
  tab = open_tab("/")
  tab.store(:local, "estate", estate.write(given))
  tab
}

pub fn open_file(tab: BrowserTab, contents: [u8]) {
  tab.add_file("theirs.json", "application/json", contents)
  tab.type(css("input[type=file]"), "theirs.json")
}

pub fn example_with(shares: [(Taker, Part)]) -> Estate {
  Estate { ..example, shares: shares_of(shares) }
}

pub fn tomas_and_the_foundation(is_living: Bool = true) -> Estate {
  example_with([
    (typed("Tomas", is_living: is_living), :percent(50)),
    (typed("Open Parser Foundation"), :percent(10)),
  ])
}

pub fn cora_eli_and_dev() -> Estate {
  example_with([
    (:picked(22), fraction(1, 3)), (:picked(19), :percent(10)), (:picked(28), :percent(5)),
  ])
}

pub fn ben_and_cora() -> Estate {
  example_with([(:picked(20), fraction(1, 2)), (:picked(22), fraction(1, 2))])
}

// Each line is a few cents, and whether it's ticked.
pub data SmallClass { kind: Kind, lines: List<(u8, Bool)> }

// The example with these classes, and a total for it that's often too little for them.
pub fn small_estate(drawn: [SmallClass], money: u16) -> (Estate, Int) {
  var classes = List<Class>(), id = 100
  for class in drawn {
    lines = List.filled_by(class.lines.size, i => Entry {
      id: id + 1 + i,
      amount: Money.units(class.lines[i].0),
      is_already_paid: class.lines[i].1,
    })

    classes.push(Class { id, kind: class.kind, entries: lines })
    id += 1 + lines.size
  }

  (Estate { ..example, classes }, money % (classes.sum(it => entries.total(it.entries)) + 2))
}

pub fn tick_box(name: Str) -> Text { "Already paid: {name}" }

// Enter, with the apartment at $0.00 and these lines ticked. The other assets are $12,749.63.
pub fn open_with_savings(savings: Str, ticked: [Str]) -> BrowserTab {
  tab = open_entry()
  fill(tab, "Amount for Apartment, net of sale costs", "0.00")
  fill(tab, "Amount for Savings", savings)
  for name in ticked { tab.click(tick_box(name)) }
  tab
}

// Enter, with $51,000.02 reaching the gifts and the code club ticked.
pub fn open_with_the_club_paid() -> BrowserTab {
  tab = open_entry()
  fill(tab, "Amount for Apartment, net of sale costs", "50,000.00")
  tab.click(tick_box("Library code club"))
  tab
}

// The sum that an explanation says isn't in hand, or "" if it says nothing of that.
pub fn said_not_in_hand(explanation: Str) -> Text {
  (before, some(_)) = explanation.cut_text(" isn’t in hand") else return ""
  before.cut_last(' ').1 else before
}

// The same, of each class on the statement.
pub fn not_in_hand_on_statement(tab: BrowserTab) -> List<Text> {
  tab.click("Statement")
  tab.texts(css("article section", showing: "This class is due")).map(it => said_not_in_hand(it))
}
