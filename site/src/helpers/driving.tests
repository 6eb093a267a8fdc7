// Opening a tab, and acting in it.
import test_tabs { BrowserTab, becomes_true, css, open_tab, wait }
import ../rules/estate { Estate }

pub fn open_entry() -> BrowserTab {
  tab = open_tab("/")
  tab.click("Enter")
  tab
}

pub fn open_estate(given: Estate) -> BrowserTab {
  tab = open_tab("/")
  save_elsewhere(tab, given)
  tab
}

// Keeps this estate in the browser, as another tab would. One that's asleep doesn't hear of it.
pub fn save_elsewhere(tab: BrowserTab, given: Estate, is_heard: Bool = true) {
  tab.store(:local, "estate", estate.write(given), is_heard: is_heard)
}

// Enter, with the apartment at $0.00 and these lines ticked. The other assets are $12,749.63.
pub fn open_with_savings(savings: Str, ticked: [Str]) -> BrowserTab {
  tab = open_entry()
  fill(tab, "Amount for Apartment, net of sale costs", "0.00")
  fill(tab, "Amount for Savings", savings)
  for name in ticked { tab.click(tick_box(name)) }
  tab
}

// Enter, with $51,000.02 reaching the gifts and the code club ticked.
pub fn open_with_the_club_paid() -> BrowserTab {
  tab = open_entry()
  fill(tab, "Amount for Apartment, net of sale costs", "50,000.00")
  tab.click(tick_box("Library code club"))
  tab
}

// Types in a field, and presses Enter so that it's saved.
pub fn fill(tab: BrowserTab, target: Str, text: Str) {
  tab.type(target, text)
  tab.press("enter")
}

pub fn add_typed_share(tab: BrowserTab, name: Str, part: Str) {
  tab.click("Add a share")
  fill(tab, css("input:focus"), part)
  fill(tab, "Name of taker {tab.count(css(".share-row"))}", name)
}

pub fn add_picked_share(tab: BrowserTab, label: Str, part: Str) {
  tab.click("Add a share")
  fill(tab, css("input:focus"), part)
  tab.type("Taker of share {tab.count(css(".share-row"))}", label)
}

pub fn leave_for(tab: BrowserTab, time: Duration) {
  tab.hide()
  wait(time)
  tab.show()
}

pub fn open_file(tab: BrowserTab, contents: [u8]) {
  tab.add_file("theirs.json", "application/json", contents)
  tab.type(css("input[type=file]"), "theirs.json")
}

pub fn replace_if_asked(tab: BrowserTab) {
  if becomes_true(1s, () => tab.is_visible("Replace it")) { tab.click("Replace it") }
}

pub const estate_name = "Name of the person who died"

pub fn name_field(id: Int) -> Text { css("#name-{id}") }

pub fn tick_box(name: Str) -> Text { "Already paid: {name}" }

pub fn handle(name: Str) -> Text { css("button[aria-label='Move {name}']") }

pub fn tree_row(name: Str) -> Text { css("[role=treeitem]", showing: name) }
