// The estate that the page is working on, which is kept in the browser, and its undo history.
import storage
import extra/undo
import widgets/toasts
import ../rules/edits { Edit }
import ../rules/entries
import ../rules/estate as estates
import ../rules/estate { Estate }
import ../rules/example { example }

const limits = "An estate can have up to {estates.most_items} lines and people, "
  + "in {estates.most_generations} generations."

var history = undo.History<Estate>.new(max_steps: 200)

// Undoing past another tab's change would erase it.
live slot = storage.slot(
  "estate",
  example,
  from_text: estates.read,
  to_text: estates.write,
  on.outside_change: @history.clear(),
)

pub live estate = @slot.value
pub live total = entries.total(@estate.assets)
pub live is_example = @estate == example
pub live is_unreadable = @slot.is_unreadable
pub live can_undo = @history.can_undo()
pub live can_redo = @history.can_redo()

pub fn money(cents: Int) -> Text { @estate.currency.format(cents) }

// The estate, with any change by another tab that this one hasn't heard of yet. Whatever saves has
// to start from this.
pub fn newest() -> Estate {
  @slot.read_again()
  @estate
}

// A tab that the browser has frozen may not be told what the others save.
task catch_up_on_waking {
  loop {
    await Window.wait_for(["visibilitychange", "pageshow"])
    @slot.read_again()
  }
}

// Returns false, and says why, if the estate has no room for the change.
pub fn change(wanted: Edit) -> ignorable Bool {
  changed = edits.apply(newest(), wanted) else {
    toasts.show(limits, kind: :warning)
    return false
  }

  replace(changed)
  true
}

pub fn replace(next: Estate) {
  if next == newest() { return }
  @history.record(@estate)
  @slot.set(next)
}

pub fn undo_change() {
  var current = newest()
  if @history.undo(edit current) { @slot.set(current) }
}

pub fn redo_change() {
  var current = newest()
  if @history.redo(edit current) { @slot.set(current) }
}
