// The estate and the method that the page is working on, which every tab keeps in the browser.
import storage
import ../rules/descent { Method }
import ../rules/entries
import ../rules/estate as estates
import ../rules/estate { Estate }
import ../rules/example { example }
import ./history

// A file may use the ids of the estate that it replaces. So each opening of a file draws a new
// `origin`, by which every tab can tell the two apart.
pub data Kept { estate: Estate, origin: Int }

// Undoing past another tab's change would erase it.
live estate_slot = storage.slot(
  "estate",
  example,
  from_text: estates.read,
  to_text: estates.write,
  on.outside_change: {
    history.clear()
    read_again()
  },
)

live origin_slot = storage.slot("opening", 0)
live method_slot = storage.slot("method", Method.by_branch)

// What this tab last read or saved. The slots hear of another tab's saves one at a time, but these
// two always belong together.
pub var latest = Kept { estate: @estate_slot.value, origin: @origin_slot.value }

pub live estate = @estate_slot.value
pub live method = @method_slot.value
pub live total = entries.total(@estate.assets)
pub live is_example = @estate == example
pub live is_unreadable = @estate_slot.is_unreadable

pub fn money(cents: Int) -> Text { @estate.currency.format(cents) }

// This has any change by another tab that this one hasn't heard of yet. Whatever saves has to start
// from it.
pub fn newest() -> Kept {
  read_again()
  @latest
}

fn read_again() {
  @estate_slot.read_again()
  @method_slot.read_again()
  @origin_slot.read_again()
  @latest = Kept { estate: @estate, origin: @origin_slot.value }
}

// A tab that the browser has frozen may not be told what the others save.
task read_on_waking {
  loop {
    read_again()
    await Window.wait_for(["visibilitychange", "pageshow"])
  }
}

pub fn set_estate(next: Estate) {
  @estate_slot.set(next)
  @latest = Kept { estate: next, origin: @origin_slot.value }
}

pub fn set_method(chosen: Method) { @method_slot.set(chosen) }

// An origin is always saved before its estate, since other tabs read it on hearing of the estate.
pub fn draw_new_origin() { @origin_slot.set(draw_number()) }

pub fn restore(earlier: Kept) {
  if earlier.origin != @origin_slot.value { @origin_slot.set(earlier.origin) }
  set_estate(earlier.estate)
}

// No other tab is likely to draw the same.
pub fn draw_number() -> Int { 1 + Random.below(1_000_000_000) }
