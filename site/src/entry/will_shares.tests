import random
import test_tabs { BrowserTab, becomes_true, css, open_tab, wait }
import ../helpers/driving {
  add_picked_share, add_typed_share, fill, handle, open_entry, open_estate, open_file,
  replace_if_asked, tree_row,
}
import ../helpers/ids
import ../helpers/reading { lines_of }
import ../helpers/samples { picked_as_saved, with_ann }
import ../rules/will { TypedTaker }

with test_tabs

fn rest(tab: BrowserTab) -> Text { tab.texts(css(".rest b"))[0] }

fn totals(tab: BrowserTab) -> List<Text> {
  tab.click("Statement")
  lines = lines_of(tab, "Who gets the remainder")
  tab.click("Enter")
  lines
}

test "the example has no shares, and a new one is zero" {
  tab = open_entry()
  expect tab.count(css(".share-row")) == 0
  tab.click("Add a share")
  expect tab.is_focused("Part of share 1") and tab.value("Part of share 1") == ""
  expect rest(tab) == "100%"
  fill(tab, "Part of share 1", "2/4")
  expect (tab.value("Part of share 1"), rest(tab)) == ("2/4", "1/2")
  fill(tab, "Part of share 1", "")
  expect rest(tab) == "100%"
}

test "typed takers are paid their parts, unless they have died, and outlast a reload" {
  tab = open_entry()
  add_typed_share(tab, "Tomas", "50")
  add_typed_share(tab, "Open Parser Foundation", "10%")
  expect (tab.value("Part of share 1"), rest(tab)) == ("50%", "40%")
  expect tab.texts(css(".order .last > *"))[1..] == ["The remainder, always last", "$120,000.02"]
  expect totals(tab)[..2] == ["Tomas | $60,000.01", "Open Parser Foundation | $12,000.00"]
  tab.click("Taker 1 has died")
  tab.reload()
  expect totals(tab)[0] == "Open Parser Foundation | $24,000.00"
}

test "people are picked from the tree, and a share can go back to a typed name" {
  tab = open_entry()
  add_picked_share(tab, "Cora (has died)", "1/3")
  add_picked_share(tab, "Eli, child of Ada", "10")
  add_picked_share(tab, "Dev (has died)", "5")
  expect rest(tab) == "31/60"
  expect totals(tab)[..2] == ["Ada | $21,754.39", "Eli child of Ada | $12,631.58"]
  expect tab.value("Taker of share 2") == "{ids.eli}"
  tab.type("Taker of share 3", "Typed name")
  expect totals(tab)[0] == "Unnamed person | $6,000.00"
}

test "the share at the top wins a tie for a cent" {
  tab = open_estate(with_ann([]))
  tab.click("Enter")
  for name in ["Xia", "Yan", "Zoe"] { add_typed_share(tab, name, "1/3") }
  expect totals(tab) == ["Xia | $33.34", "Yan | $33.33", "Zoe | $33.33", "Total | $100.00"]
  tab.focus(handle("Zoe’s share"))
  for key in ["space", "up", "up", "space"] { tab.press(key) }
  expect totals(tab)[..3] == ["Zoe | $33.34", "Xia | $33.33", "Yan | $33.33"]
  for number in 1..=3 { fill(tab, "Part of share {number}", "33.33%") }
  expect totals(tab)[..4] == ["Zoe | $33.33", "Xia | $33.33", "Yan | $33.33", "Ann | $0.01"]
}

test "Put back restores a share, but not once another has taken its room" {
  tab = open_entry()
  add_typed_share(tab, "Tomas", "2/3")
  add_typed_share(tab, "Una", "1/3")
  tab.click("Remove Tomas’s share")
  tab.click("Put back")
  expect (tab.value("Name of taker 1"), rest(tab)) == ("Tomas", "0%")
  tab.click("Remove Tomas’s share")
  fill(tab, "Part of share 1", "1/2")
  tab.click("Put back")
  expect (tab.count(css(".share-row")), rest(tab)) == (1, "1/2")
  expect tab.has_text(css(".toasts"), "The estate has changed since then")
}

test "a share follows a new name, and keeps its taker and their ancestors from being removed" {
  tab = open_entry()
  tab.resize(1280, 2800)
  add_picked_share(tab, "Ivo, child of Cora (has died)", "25")
  tab.click(tree_row("Ivo"))
  fill(tab, "Name", "Ivan")
  tab.click("Remove Ivan and 2 descendants")
  tab.click(tree_row("Cora"))
  tab.click("Remove Cora and 5 descendants")
  expect tab.count(css("[role=treeitem]")) == 11
  expect tab.has_text(css(".toasts"), "Ivan has a share of the remainder, so neither they nor")
  expect not tab.is_visible("Put back")

  tab.click("Remove Ivan’s share")
  tab.click("Remove Cora and 5 descendants")
  expect tab.count(css("[role=treeitem]")) == 5
  for _ in 0..2 { tab.click("Undo") }
  expect tab.count(css("[role=treeitem]")) == 11 and tab.is_visible("Remove Ivan’s share")
  expect (tab.value("Part of share 1"), tab.value("Taker of share 1")) == ("25%", "{ids.ivo}")
}

test "a 21st share is refused, with a reason" {
  tab = open_estate(with_ann([]))
  tab.click("Enter")
  for _ in 0..21 { tab.click("Add a share") }
  expect tab.count(css(".share-row")) == 20
  expect tab.is_visible("The remainder can have up to 20 shares.")
}

test "two tabs can't take the parts above the whole between them" {
  (first, second) = (open_entry(), open_entry())
  for _ in 0..2 { first.click("Add a share") }
  second.type("Part of share 2", "60")
  fill(first, "Part of share 1", "60")
  second.press("enter")
  expect (rest(first), rest(second), second.value("Part of share 2")) == ("40%", "40%", "")
}

test "the taker that's shown stays the same when they're moved in the tree" {
  tab = open_entry()
  tab.resize(1280, 2800)
  add_picked_share(tab, "Kit, child of Ivo", "25")
  tab.click(tree_row("Kit"))
  for key in ["alt+shift+up", "alt+shift+down", "alt+shift+left"] {
    tab.press(key)
    expect tab.value("Taker of share 1") == "{ids.kit}"
  }

  expect tab.texts(css(".share-row option[value='{ids.kit}']")) == ["Kit, child of Cora"]
}

const late_tomas = TypedTaker { name: "Tomas", is_living: false }

fn open_with_late_tomas() -> BrowserTab {
  tab = open_entry()
  add_typed_share(tab, "Tomas", "50")
  tab.click("Taker 1 has died")
  tab
}

fn typed_taker(tab: BrowserTab, number: Int) -> TypedTaker? {
  if tab.value("Taker of share {number}") != "" { return none }
  is_living = not tab.is_checked("Taker {number} has died")
  TypedTaker { name: tab.value("Name of taker {number}"), is_living }
}

fn saved_file(tab: BrowserTab) -> List<u8> {
  tab.click("Save to a file")
  tab.downloads().reversed()[0].body
}

test "looking through the takers keeps a typed one, but a file doesn't" {
  tab = open_with_late_tomas()
  for _ in 0..3 { tab.press_in("Taker of share 1", "down") }
  expect tab.value("Taker of share 1") == "{ids.ben}"
  for _ in 0..3 { tab.press_in("Taker of share 1", "up") }
  expect typed_taker(tab, 1) == late_tomas
  expect totals(tab)[0] == "Ada | $40,000.01" and totals(tab).last() == "Total | $120,000.02"
  tab.click("Statement")
  expect tab.has_text(css(".questions"), "Tomas’s share (50%) fails, since Tomas has died.")

  tab.click("Enter")
  tab.type("Taker of share 1", "Ada")
  file = saved_file(tab)
  expect not file.contains("Tomas")
  theirs = open_tab("/", browser: "theirs")
  theirs.click("Enter")
  open_file(theirs, file)
  expect becomes_true(3s, () => theirs.is_visible("Remove Ada’s share"))
  theirs.type("Taker of share 1", "Typed name")
  expect typed_taker(theirs, 1) == TypedTaker {}
}

// The share is removed, and one for Una takes its place, and is then given to Ada too.
fn swap_for_unas(tab: BrowserTab) {
  tab.click("Remove Ada’s share")
  add_typed_share(tab, "Una", "50")
  tab.type("Taker of share 1", "Ada")
}

fn undo(tab: BrowserTab, times: Int) {
  for _ in 0..times { tab.click("Undo") }
}

// What happens while Tomas's share is Ada's, and whether the share that's there afterward is his.
table Detour                 | is_still_his: Bool {
  edit_in_another_tab        | true
  swap_and_undo              | true
  swap_and_put_back          | true
  start_blank_and_undo       | true
  open_another_and_undo      | true
  open_the_same              | false
  open_another               | false
  open_the_same_in_other_tab | false
  open_another_in_other_tab  | false
  swap_while_asleep          | false
}

fn take_detour(tab: BrowserTab, detour: Detour) {
  same = saved_file(tab).utf8_lossy()
  another = same.replace("Savings", "Shares")
  match detour {
    :edit_in_another_tab => {
      other = open_entry()
      fill(other, "Amount for Savings", "1")
      add_typed_share(other, "Una", "5")
      other.click("Remove Una’s share")
    }
    :swap_and_undo => {
      swap_for_unas(tab)
      undo(tab, 5)
    }
    :swap_and_put_back => {
      swap_for_unas(tab)
      tab.type("Taker of share 1", "Eli, child of Ada")
      tab.click("Remove Eli’s share")
      tab.click(css(".toast:last-of-type button", showing: "Put back"))  // It's the older one.
    }
    :start_blank_and_undo => {
      tab.click("Start a blank estate")
      replace_if_asked(tab)
      add_typed_share(tab, "Una", "")
      undo(tab, 3)
    }
    :open_another_and_undo => {
      open_file(tab, same.replace(picked_as_saved(ids.ada), `{"typed":{"name":"Una"}}`))
      replace_if_asked(tab)
      undo(tab, 1)
    }
    :open_the_same | :open_another | :open_the_same_in_other_tab | :open_another_in_other_tab => {
      opener = if detour is :open_the_same | :open_another { tab } else { open_entry() }
      is_same = detour is :open_the_same | :open_the_same_in_other_tab
      open_file(opener, if is_same { same } else { another })
      replace_if_asked(opener)
    }
    :swap_while_asleep => {
      other = open_tab("/", browser: "stand-in")
      other.store(:local, "estate", tab.stored(:local, "estate"))
      other.click("Enter")
      swap_for_unas(other)
      tab.hide()
      tab.store(:local, "estate", other.stored(:local, "estate"), is_heard: false)
      tab.show()
    }
  }
}

test "a share gets back its own typed taker, and never another share's or another estate's" {
  set_time_limit(120s)
  detour = each(Detour.all)
  tab = open_with_late_tomas()
  tab.type("Taker of share 1", "Ada")
  take_detour(tab, detour)
  expect (tab.count(css(".share-row")), tab.value("Taker of share 1")) == (1, "{ids.ada}")
  tab.type("Taker of share 1", "Typed name")
  expect typed_taker(tab, 1) == (if detour.is_still_his { late_tomas } else { TypedTaker {} })
}

type Move = add | remove | switch | rename | tick | undo | redo | other_tab

// `serial` is never given to another share. `typed` is none while Ada is picked.
data ModelShare { serial: Int, typed: TypedTaker? = TypedTaker {} }

test "in two tabs, each share's taker matches a plain model that remembers what it last had" {
  set_time_limit(120s)
  tabs = [open_entry(), open_entry()]
  var moves = List<Move>(), rng = random.new(each(1, 2, 3))
  for _ in 0..5 {
    moves += Move.all + [:add, :switch, :switch, :switch, :rename, :undo]
  }

  rng.shuffle(edit moves)

  var history: List<List<ModelShare>> = [[]]
  var at = 0, acting = 0, last_changer = 0, last_had = Map<Int, TypedTaker>()
  for serial, move in moves {
    tab = tabs[acting]
    var shares = history[at]
    index = rng.below(max(shares.size, 1))
    (number, share) = (index + 1, shares.get(index))
    match move {
      :other_tab => acting = 1 - acting
      :add => {
        tab.click("Add a share")
        shares.push(ModelShare { serial })
      }
      :remove if share is not none => {
        tab.click(css("[aria-label='Taker of share {number}'] ~ button"))
        shares.remove(index)
      }
      :switch if share is some(it) => {
        tab.type("Taker of share {number}", if it.typed is none { "Typed name" } else { "Ada" })
        shares[index].typed = if it.typed is none { last_had.get(it.serial) } else { none }
      }
      :rename if share?.typed is some(typed) => {
        fill(tab, "Name of taker {number}", "Name {serial}")
        shares[index].typed = TypedTaker { ..typed, name: "Name {serial}" }
      }
      :tick if share?.typed is some(typed) => {
        tab.click("Taker {number} has died")
        shares[index].typed = TypedTaker { ..typed, is_living: not typed.is_living }
      }
      :undo | :redo if acting == last_changer => {
        tab.press_in("Add an asset", if move == :undo { "ctrl+z" } else { "ctrl+shift+z" })
        at = (if move == :undo { at - 1 } else { at + 1 }).clamp(0, history.size - 1)
        shares = history[at]
      }
      else => {}
    }

    if shares != history[at] {
      history = (if acting == last_changer { history[..at] } else { [] }) + [history[at], shares]
      (at, last_changer) = (history.size - 1, acting)
    }

    for i, it in shares {
      if it.typed is some(typed) { last_had[it.serial] = typed }
      expect typed_taker(tab, i + 1) == it.typed
    }

    // This lets each "Put back" go, so that none covers a row.
    wait(11s)
  }
}
