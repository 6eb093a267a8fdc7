import test_tabs { BrowserTab, css, wait }
import ../helpers/driving { fill, handle, leave_for, open_entry, open_estate, tree_row }
import ../helpers/ids
import ../helpers/reading { refusals_shown }
import ../helpers/samples { tomas_and_the_foundation }
import ../rules/estate { Currency }

with test_tabs

// Ways for a field to go while it still has the focus. A phone may discard a tab that's hidden.
type Interruption = reload | close | hide | finger_drag

fn interrupt(tab: BrowserTab, how: Interruption) {
  match how {
    :reload => tab.reload()
    :close => tab.close()
    :hide => tab.hide()
    :finger_drag => {
      tab.finger_down(handle("Hospital"), 5.0, 5.0)
      wait(1s)
      tab.finger_move(handle("Funeral home"), 5.0, 5.0)
      tab.finger_up()
    }
  }
}

// One field of each kind.
const kinds_of_field: List<Text> = [
  "#estate-name",
  "[aria-label='Name of class 1']",
  "#name-{ids.hospital}",
  "[aria-label='Amount for Hospital']",
  ".person-form input[autocomplete]",
]

test "what's typed in any field is kept, however the typing is interrupted" {
  set_time_limit(120s)
  (field, how) = (kinds_of_field[each(0..kinds_of_field.size)], each(Interruption.all))
  tab = open_entry()
  tab.resize(1280, 2400)
  tab.click(tree_row("Ada"))
  tab.type(css(field), "98765.43")
  interrupt(tab, how)
  expect (open_entry().stored(:local, "estate") else "").contains("98765.43")
}

test "an amount with a symbol is accepted only if that's the estate's own" {
  (own, typed) = (each(Currency.all), each(Currency.all))
  tab = open_entry()
  tab.type("Currency", own.label)
  fill(tab, "Amount for Savings", typed.format(5_000_00))
  expect tab.value("Amount for Savings") == (if typed == own { "5,000.00" } else { "41,250.37" })
  expect tab.count(css(".toast")) == (if typed == own { 0 } else { 1 })
}

test "in euros, cents can be typed after a comma, and are shown after a point" {
  tab = open_entry()
  fill(tab, "Amount for Savings", "12,50")
  expect tab.value("Amount for Savings") == "41,250.37"
  tab.type("Currency", Currency.euro.label)
  fill(tab, "Amount for Savings", "1250,05")
  expect tab.value("Amount for Savings") == "1,250.05"
}

test "an amount that's refused as the tab is left, or just before, is still reported on return" {
  tab = open_entry()
  tab.click("Add a debt to Other debts")
  fill(tab, css("input:focus"), "Mortgage")
  tab.type("Amount for Mortgage", "52,300.00 USD")
  leave_for(tab, 10m)
  expect refusals_shown(tab) == ["“52,300.00 USD” wasn’t saved for Mortgage"]
  tab.click("Dismiss")
  fill(tab, "Amount for Mortgage", "52,300.00")
  expect tab.texts(css(".order .last > :last-child")) == ["$67,700.02"]

  fill(tab, "Amount for Savings", "52 300.00")
  leave_for(tab, 10m)
  expect refusals_shown(tab) == ["“52 300.00” wasn’t saved for Savings"]
  expect tab.value("Amount for Savings") == "41,250.37"

  tab.type("Amount for Savings", "52,300.00")
  leave_for(tab, 10m)
  expect refusals_shown(tab) == ["“52 300.00” wasn’t saved for Savings"]
  expect tab.texts(css("[aria-label=Assets] .subtotal")) == ["$251,049.63"]
}

// What happens between typing in a field and leaving the tab.
type Meanwhile = nothing | enter | enter_and_pause | another_screen | a_short_absence

// A field of each kind that can refuse its text, for each reason, with the name of its line.
const refusable: List<(Text, Text, Text)> = [
  ("Amount for Savings", "lots", "Savings"),
  ("Amount for Hospital", "€5", "Hospital"),
  ("Amount for Library code club", "1000000000000", "Library code club"),
  ("Part of share 1", "half", "Tomas’s share"),
  ("Part of share 2", "2/3", "Open Parser Foundation’s share"),
]

test "whenever the tab is left, each text that was refused is there to read on return" {
  set_time_limit(120s)
  meanwhile = each(Meanwhile.all)
  tab = open_estate(tomas_and_the_foundation())
  var expected = List<Text>()
  for (field, typed, line) in refusable {
    tab.click("Enter")
    tab.type(field, typed)
    match meanwhile {
      :nothing => {}
      :enter => tab.press("enter")
      :enter_and_pause => {
        tab.press("enter")
        wait(11s)
      }
      :another_screen => tab.click("Statement")
      :a_short_absence => leave_for(tab, 2s)
    }

    leave_for(tab, 1h)
    wait(5s)
    expected.push("“{typed}” wasn’t saved for {line}")
    expect refusals_shown(tab).sorted() == expected.sorted()
  }
}

test "a refusal that's been read goes by itself or when it's dismissed, and doesn't come back" {
  tab = open_entry()
  fill(tab, "Amount for Savings", "lots")
  expect refusals_shown(tab).size == 1
  if each(false, true) { wait(13s) } else { tab.click("Dismiss") }
  expect refusals_shown(tab).is_empty()
  leave_for(tab, 1s)
  expect refusals_shown(tab).is_empty()
}
