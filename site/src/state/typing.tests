// What's still being typed is saved, however its field is left.
import test_tabs { BrowserTab, css, wait }
import ../helpers/driving { handle, open_entry, tree_row }
import ../helpers/ids
import ../helpers/reading { lines_of }

with test_tabs

// Ways for a field to go while it still has the focus. A phone may discard a tab that's hidden.
type Interruption = reload | close | hide | finger_drag

fn interrupt(tab: BrowserTab, how: Interruption) {
  match how {
    :reload => tab.reload()
    :close => tab.close()
    :hide => tab.hide()
    :finger_drag => {
      tab.finger_down(handle("Hospital"), 5.0, 5.0)
      wait(1s)
      tab.finger_move(handle("Funeral home"), 5.0, 5.0)
      tab.finger_up()
    }
  }
}

// One field of each kind.
const kinds_of_field: List<Text> = [
  "#estate-name",
  "[aria-label='Name of class 1']",
  "#name-{ids.hospital}",
  "[aria-label='Amount for Hospital']",
  ".person-form input[autocomplete]",
]

test "what's typed in any field is kept, however the typing is interrupted" {
  set_time_limit(120s)
  (field, how) = (kinds_of_field[each(0..kinds_of_field.size)], each(Interruption.all))
  tab = open_entry()
  tab.resize(1280, 2400)
  tab.click(tree_row("Ada"))
  tab.type(css(field), "98765.43")
  interrupt(tab, how)
  expect (open_entry().stored(:local, "estate") else "").contains("98765.43")
}

test "an amount that's still being typed counts when the person moves on" {
  tab = open_entry()
  tab.type("Currency", "Euros (€)")
  tab.type("Amount for Savings", "0.37")
  tab.click("Step through this estate")
  expect tab.texts(css(".sum dd")) == ["€0.00", "€198,750.00", "€198,750.00"]
}

test "an amount that's still being typed outlasts a reload" {
  tab = open_entry()
  tab.type("Amount for Savings", "0.37")
  tab.reload()
  expect lines_of(tab, "Assets")[1] == "Savings | $0.37"
}

test "a part or a name that's still being typed outlasts a reload" {
  tab = open_entry()
  tab.click("Add a share")
  field = each("Part of share 1", "Name of taker 1")
  tab.type(field, "1/7")
  tab.reload()
  tab.click("Enter")
  expect tab.value(field) == "1/7"
}

test "an amount that's still being typed goes with a debt that a finger drags" {
  tab = open_entry()
  tab.resize(1280, 2000)
  tab.type("Amount for Hospital", "5")
  tab.finger_down(handle("Hospital"), 5.0, 5.0)
  wait(1s)
  tab.finger_move(handle("Funeral home"), 5.0, 5.0)
  tab.finger_up()
  expect tab.texts(css(".class-card .subtotal"))
    == ["$14,005.00", "$11,730.50", "$5,789.48", "$67,000.00"]
}
