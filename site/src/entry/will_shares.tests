import test_tabs { BrowserTab, css }
import ../helpers/driving {
  add_picked_share, add_typed_share, fill, handle, open_entry, open_estate, tree_row,
}
import ../helpers/ids
import ../helpers/reading { totals_on_statement }
import ../helpers/samples { with_ann }

with test_tabs

fn rest(tab: BrowserTab) -> Text { tab.texts(css(".rest b"))[0] }

test "the example has no shares, and a new one is zero" {
  tab = open_entry()
  expect tab.count(css(".share-row")) == 0
  tab.click("Add a share")
  expect tab.is_focused("Part of share 1") and tab.value("Part of share 1") == ""
  expect rest(tab) == "100%"
  fill(tab, "Part of share 1", "2/4")
  expect (tab.value("Part of share 1"), rest(tab)) == ("2/4", "1/2")
  fill(tab, "Part of share 1", "")
  expect rest(tab) == "100%"
}

test "typed takers are paid their parts, unless they have died, and outlast a reload" {
  tab = open_entry()
  add_typed_share(tab, "Tomas", "50")
  add_typed_share(tab, "Open Parser Foundation", "10%")
  expect (tab.value("Part of share 1"), rest(tab)) == ("50%", "40%")
  expect tab.texts(css(".order .last > *"))[1..] == ["The remainder, always last", "$120,000.02"]
  expect totals_on_statement(tab)[..2]
    == ["Tomas | $60,000.01", "Open Parser Foundation | $12,000.00"]
  tab.click("Taker 1 has died")
  tab.reload()
  expect totals_on_statement(tab)[0] == "Open Parser Foundation | $24,000.00"
}

test "people are picked from the tree, and a share can go back to a typed name" {
  tab = open_entry()
  add_picked_share(tab, "Cora (has died)", "1/3")
  add_picked_share(tab, "Eli, child of Ada", "10")
  add_picked_share(tab, "Dev (has died)", "5")
  expect rest(tab) == "31/60"
  expect totals_on_statement(tab)[..2] == ["Ada | $21,754.39", "Eli child of Ada | $12,631.58"]
  expect tab.value("Taker of share 2") == "{ids.eli}"
  tab.type("Taker of share 3", "Typed name")
  expect totals_on_statement(tab)[0] == "Unnamed person | $6,000.00"
}

test "the share at the top wins a tie for a cent" {
  tab = open_estate(with_ann([]))
  tab.click("Enter")
  for name in ["Xia", "Yan", "Zoe"] { add_typed_share(tab, name, "1/3") }
  expect totals_on_statement(tab)
    == ["Xia | $33.34", "Yan | $33.33", "Zoe | $33.33", "Total | $100.00"]
  tab.focus(handle("Zoe’s share"))
  for key in ["space", "up", "up", "space"] { tab.press(key) }
  expect totals_on_statement(tab)[..3] == ["Zoe | $33.34", "Xia | $33.33", "Yan | $33.33"]
  for number in 1..=3 { fill(tab, "Part of share {number}", "33.33%") }
  expect totals_on_statement(tab)[..4]
    == ["Zoe | $33.33", "Xia | $33.33", "Yan | $33.33", "Ann | $0.01"]
}

test "Put back restores a share, but not once another has taken its room" {
  tab = open_entry()
  add_typed_share(tab, "Tomas", "2/3")
  add_typed_share(tab, "Una", "1/3")
  tab.click("Remove Tomas’s share")
  tab.click("Put back")
  expect (tab.value("Name of taker 1"), rest(tab)) == ("Tomas", "0%")
  tab.click("Remove Tomas’s share")
  fill(tab, "Part of share 1", "1/2")
  tab.click("Put back")
  expect (tab.count(css(".share-row")), rest(tab)) == (1, "1/2")
  expect tab.has_text(css(".toasts"), "The estate has changed since then")
}

test "a share follows a new name, and keeps its taker and their ancestors from being removed" {
  tab = open_entry()
  tab.resize(1280, 2800)
  add_picked_share(tab, "Ivo, child of Cora (has died)", "25")
  tab.click(tree_row("Ivo"))
  fill(tab, "Name", "Ivan")
  tab.click("Remove Ivan and 2 descendants")
  tab.click(tree_row("Cora"))
  tab.click("Remove Cora and 5 descendants")
  expect tab.count(css("[role=treeitem]")) == 11
  expect tab.has_text(css(".toasts"), "Ivan has a share of the remainder, so neither they nor")
  expect not tab.is_visible("Put back")

  tab.click("Remove Ivan’s share")
  tab.click("Remove Cora and 5 descendants")
  expect tab.count(css("[role=treeitem]")) == 5
  for _ in 0..2 { tab.click("Undo") }
  expect tab.count(css("[role=treeitem]")) == 11 and tab.is_visible("Remove Ivan’s share")
  expect (tab.value("Part of share 1"), tab.value("Taker of share 1")) == ("25%", "{ids.ivo}")
}

test "a 21st share is refused, with a reason" {
  tab = open_estate(with_ann([]))
  tab.click("Enter")
  for _ in 0..21 { tab.click("Add a share") }
  expect tab.count(css(".share-row")) == 20
  expect tab.is_visible("The remainder can have up to 20 shares.")
}

test "two tabs can't take the parts above the whole between them" {
  (first, second) = (open_entry(), open_entry())
  for _ in 0..2 { first.click("Add a share") }
  second.type("Part of share 2", "60")
  fill(first, "Part of share 1", "60")
  second.press("enter")
  expect (rest(first), rest(second), second.value("Part of share 2")) == ("40%", "40%", "")
}

test "the taker that's shown stays the same when they're moved in the tree" {
  tab = open_entry()
  tab.resize(1280, 2800)
  add_picked_share(tab, "Kit, child of Ivo", "25")
  tab.click(tree_row("Kit"))
  for key in ["alt+shift+up", "alt+shift+down", "alt+shift+left"] {
    tab.press(key)
    expect tab.value("Taker of share 1") == "{ids.kit}"
  }

  expect tab.texts(css(".share-row option[value='{ids.kit}']")) == ["Kit, child of Cora"]
}
