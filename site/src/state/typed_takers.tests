// A share that goes back to "Typed name" gets back the taker that was typed for it.
import random
import test_tabs { BrowserTab, becomes_true, css, open_tab, wait }
import ../helpers/driving { add_typed_share, fill, open_entry, open_file, replace_if_asked }
import ../helpers/ids
import ../helpers/reading { totals_on_statement }
import ../helpers/samples { picked_as_saved }
import ../rules/will { TypedTaker }

with test_tabs

const late_tomas = TypedTaker { name: "Tomas", is_living: false }

fn open_with_late_tomas() -> BrowserTab {
  tab = open_entry()
  add_typed_share(tab, "Tomas", "50")
  tab.click("Taker 1 has died")
  tab
}

fn typed_taker(tab: BrowserTab, number: Int) -> TypedTaker? {
  if tab.value("Taker of share {number}") != "" { return none }
  is_living = not tab.is_checked("Taker {number} has died")
  TypedTaker { name: tab.value("Name of taker {number}"), is_living }
}

fn saved_file(tab: BrowserTab) -> List<u8> {
  tab.click("Save to a file")
  tab.downloads().reversed()[0].body
}

test "looking through the takers keeps a typed one, but a file doesn't" {
  tab = open_with_late_tomas()
  for _ in 0..3 { tab.press_in("Taker of share 1", "down") }
  expect tab.value("Taker of share 1") == "{ids.ben}"
  for _ in 0..3 { tab.press_in("Taker of share 1", "up") }
  expect typed_taker(tab, 1) == late_tomas
  expect totals_on_statement(tab)[0] == "Ada | $40,000.01"
    and totals_on_statement(tab).last() == "Total | $120,000.02"
  tab.click("Statement")
  expect tab.has_text(css(".questions"), "Tomas’s share (50%) fails, since Tomas has died.")

  tab.click("Enter")
  tab.type("Taker of share 1", "Ada")
  file = saved_file(tab)
  expect not file.contains("Tomas")
  theirs = open_tab("/", browser: "theirs")
  theirs.click("Enter")
  open_file(theirs, file)
  expect becomes_true(3s, () => theirs.is_visible("Remove Ada’s share"))
  theirs.type("Taker of share 1", "Typed name")
  expect typed_taker(theirs, 1) == TypedTaker {}
}

test "a typed taker who isn't showing isn't kept in the browser, and a reload forgets them" {
  tab = open_with_late_tomas()
  expect tab.stored(:local, "estate")?.contains("Tomas") == true
  tab.type("Taker of share 1", "Ada")
  expect tab.stored(:local, "estate")?.contains("Tomas") == false
  tab.reload()
  tab.click("Enter")
  tab.type("Taker of share 1", "Typed name")
  expect typed_taker(tab, 1) == TypedTaker {}
}

test "a hidden tab remembers a name that another tab typed, and then picked someone in place of" {
  (tab, other) = (open_with_late_tomas(), open_entry())
  tab.hide()
  fill(other, "Name of taker 1", "Una")
  other.type("Taker of share 1", "Ada")
  tab.show()
  tab.type("Taker of share 1", "Typed name")
  expect typed_taker(tab, 1) == TypedTaker { ..late_tomas, name: "Una" }
}

test "a tab that slept through a new name still remembers it on picking someone" {
  tab = open_with_late_tomas()
  renamed = tab.stored(:local, "estate")?.replace("Tomas", "Una")
  tab.store(:local, "estate", renamed, is_heard: false)
  tab.type("Taker of share 1", "Ada")
  tab.type("Taker of share 1", "Typed name")
  expect typed_taker(tab, 1) == TypedTaker { ..late_tomas, name: "Una" }
}

// The share is removed, and one for Una takes its place, and is then given to Ada too.
fn swap_for_unas(tab: BrowserTab) {
  tab.click("Remove Ada’s share")
  add_typed_share(tab, "Una", "50")
  tab.type("Taker of share 1", "Ada")
}

fn undo(tab: BrowserTab, times: Int) {
  for _ in 0..times { tab.click("Undo") }
}

// What happens while Tomas's share is Ada's, and whether the share that's there afterward is his.
table Detour                 | is_still_his: Bool {
  edit_in_another_tab        | true
  swap_and_undo              | true
  swap_and_put_back          | true
  start_blank_and_undo       | true
  open_another_and_undo      | true
  open_the_same              | false
  open_another               | false
  open_the_same_in_other_tab | false
  open_another_in_other_tab  | false
  swap_while_asleep          | false
}

fn take_detour(tab: BrowserTab, detour: Detour) {
  same = saved_file(tab).utf8_lossy()
  another = same.replace("Savings", "Shares")
  match detour {
    :edit_in_another_tab => {
      other = open_entry()
      fill(other, "Amount for Savings", "1")
      add_typed_share(other, "Una", "5")
      other.click("Remove Una’s share")
    }
    :swap_and_undo => {
      swap_for_unas(tab)
      undo(tab, 5)
    }
    :swap_and_put_back => {
      swap_for_unas(tab)
      tab.type("Taker of share 1", "Eli, child of Ada")
      tab.click("Remove Eli’s share")
      tab.click(css(".toast:last-of-type button", showing: "Put back"))  // It's the older one.
    }
    :start_blank_and_undo => {
      tab.click("Start a blank estate")
      replace_if_asked(tab)
      add_typed_share(tab, "Una", "")
      undo(tab, 3)
    }
    :open_another_and_undo => {
      open_file(tab, same.replace(picked_as_saved(ids.ada), `{"typed":{"name":"Una"}}`))
      replace_if_asked(tab)
      undo(tab, 1)
    }
    :open_the_same | :open_another | :open_the_same_in_other_tab | :open_another_in_other_tab => {
      opener = if detour is :open_the_same | :open_another { tab } else { open_entry() }
      is_same = detour is :open_the_same | :open_the_same_in_other_tab
      open_file(opener, if is_same { same } else { another })
      replace_if_asked(opener)
    }
    :swap_while_asleep => {
      other = open_tab("/", browser: "stand-in")
      other.store(:local, "estate", tab.stored(:local, "estate"))
      other.click("Enter")
      swap_for_unas(other)
      tab.hide()
      tab.store(:local, "estate", other.stored(:local, "estate"), is_heard: false)
      tab.show()
    }
  }
}

test "a share gets back its own typed taker, and never another share's or another estate's" {
  set_time_limit(120s)
  detour = each(Detour.all)
  tab = open_with_late_tomas()
  tab.type("Taker of share 1", "Ada")
  take_detour(tab, detour)
  expect (tab.count(css(".share-row")), tab.value("Taker of share 1")) == (1, "{ids.ada}")
  tab.type("Taker of share 1", "Typed name")
  expect typed_taker(tab, 1) == (if detour.is_still_his { late_tomas } else { TypedTaker {} })
}

type Move = add | remove | switch | rename | tick | undo | redo | other_tab

// `serial` is never given to another share. `typed` is none while Ada is picked.
data ModelShare { serial: Int, typed: TypedTaker? = TypedTaker {} }

test "in two tabs, each share's taker matches a plain model that remembers what it last had" {
  set_time_limit(120s)
  tabs = [open_entry(), open_entry()]
  var moves = List<Move>(), rng = random.new(each(1, 2, 3))
  for _ in 0..5 {
    moves += Move.all + [:add, :switch, :switch, :switch, :rename, :undo]
  }

  rng.shuffle(edit moves)

  var history: List<List<ModelShare>> = [[]]
  var at = 0, acting = 0, last_changer = 0, last_had = Map<Int, TypedTaker>()
  for serial, move in moves {
    tab = tabs[acting]
    var shares = history[at]
    index = rng.below(max(shares.size, 1))
    (number, share) = (index + 1, shares.get(index))
    match move {
      :other_tab => acting = 1 - acting
      :add => {
        tab.click("Add a share")
        shares.push(ModelShare { serial })
      }
      :remove if share is not none => {
        tab.click(css("[aria-label='Taker of share {number}'] ~ button"))
        shares.remove(index)
      }
      :switch if share is some(it) => {
        tab.type("Taker of share {number}", if it.typed is none { "Typed name" } else { "Ada" })
        shares[index].typed = if it.typed is none { last_had.get(it.serial) } else { none }
      }
      :rename if share?.typed is some(typed) => {
        fill(tab, "Name of taker {number}", "Name {serial}")
        shares[index].typed = TypedTaker { ..typed, name: "Name {serial}" }
      }
      :tick if share?.typed is some(typed) => {
        tab.click("Taker {number} has died")
        shares[index].typed = TypedTaker { ..typed, is_living: not typed.is_living }
      }
      :undo | :redo if acting == last_changer => {
        tab.press_in("Add an asset", if move == :undo { "ctrl+z" } else { "ctrl+shift+z" })
        at = (if move == :undo { at - 1 } else { at + 1 }).clamp(0, history.size - 1)
        shares = history[at]
      }
      else => {}
    }

    if shares != history[at] {
      history = (if acting == last_changer { history[..at] } else { [] }) + [history[at], shares]
      (at, last_changer) = (history.size - 1, acting)
    }

    for i, it in shares {
      if it.typed is some(typed) { last_had[it.serial] = typed }
      expect typed_taker(tab, i + 1) == it.typed
    }

    // This lets each "Put back" go, so that none covers a row.
    wait(11s)
  }
}
