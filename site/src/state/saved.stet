// The estate and the method that the page is working on, which are kept in the browser, the undo
// history, and the takers that were typed for shares.
import storage
import extra/undo
import widgets/toasts
import ../rules/descent { Method }
import ../rules/edits { Edit }
import ../rules/entries
import ../rules/estate as estates
import ../rules/estate { Estate }
import ../rules/example { example }
import ../rules/will { TypedTaker }
import ../words/refusals

// Choosing a method isn't a change to undo, but opening a file is, along with the method that it
// chose. `files_opened` tells which steps those are, and `opening` is as in `opening_slot`.
data Version { estate: Estate, method: Method, files_opened: Int, opening: Int }

var history = undo.History<Version>.new(max_steps: 200)
var files_opened = 0

// What each share last had as a typed taker, by its opening and its id. It's never saved.
var typed_takers = Map<(Int, Int), TypedTaker>()

// Undoing past another tab's change would erase it.
live slot = storage.slot(
  "estate",
  example,
  from_text: estates.read,
  to_text: estates.write,
  on.outside_change: {
    @history.clear()
    catch_up()
  },
)

live method_slot = storage.slot("method", Method.by_branch)

// A file's shares may have the ids of those that they replace. So each opening of a file draws a
// number, by which every tab can tell them apart.
live opening_slot = storage.slot("opening", 0)

pub live estate = @slot.value
pub live method = @method_slot.value
pub live total = entries.total(@estate.assets)
pub live is_example = @estate == example
pub live is_unreadable = @slot.is_unreadable
pub live can_undo = @history.can_undo()
pub live can_redo = @history.can_redo()

pub fn money(cents: Int) -> Text { @estate.currency.format(cents) }

// The estate, with any change by another tab that this one hasn't heard of yet. Whatever saves has
// to start from this.
pub fn newest() -> Estate {
  catch_up()
  @estate
}

fn newest_version() -> Version {
  catch_up()
  Version {
    estate: @estate,
    method: @method,
    files_opened: @files_opened,
    opening: @opening_slot.value,
  }
}

fn catch_up() {
  @slot.read_again()
  @method_slot.read_again()
  @opening_slot.read_again()
  note_typed_takers()
}

fn note_typed_takers() {
  for share in @estate.shares {
    if share.taker is :typed(typed) { @typed_takers[(@opening_slot.value, share.id)] = typed }
  }
}

// The name and tick that a share last had while this page was open, or else blank ones.
pub fn last_typed(share: Int) -> TypedTaker {
  catch_up()
  @typed_takers.get((@opening_slot.value, share)) else TypedTaker {}
}

// It's drawn, so that it isn't that of a removed share, whose typed taker some tab may remember.
pub fn new_share_id() -> Int { newest().unused_id(from: draw_number()) }

fn draw_number() -> Int { 1 + Random.below(1_000_000_000) }

// A tab that the browser has frozen may not be told what the others save.
task catch_up_on_waking {
  loop {
    catch_up()
    await Window.wait_for(["visibilitychange", "pageshow"])
  }
}

// Fails with the flaw that the change would leave in the estate, if any.
pub fn apply(wanted: Edit) { replace(edits.apply(newest(), wanted)) }

// Returns false, and says why, if the change is refused.
pub fn change(wanted: Edit) -> ignorable Bool {
  apply(wanted) catch flaw {
    toasts.show(refusals.explain(flaw, @estate), kind: :warning)
    return false
  }

  true
}

pub fn set_method(chosen: Method) { @method_slot.set(chosen) }

// A file brings its own method. Anything else leaves the method as it is.
pub fn replace(next: Estate, method_of_file: Method? = none) {
  before = newest_version()
  after = match method_of_file {
    some(method) => Version {
      estate: next,
      method,
      files_opened: before.files_opened + 1,
      opening: draw_number(),
    }
    none => Version { ..before, estate: next }
  }

  // A file that changes nothing leaves nothing to undo, but its shares are still its own.
  set_opening(after.opening)
  if after.estate == before.estate and after.method == before.method { return }
  @history.record(before)
  switch_to(after)
}

pub fn undo_change() {
  var current = newest_version()
  if @history.undo(edit current) { switch_to(current) }
}

pub fn redo_change() {
  var current = newest_version()
  if @history.redo(edit current) { switch_to(current) }
}

fn switch_to(version: Version) {
  // This comes first, so that no other tab takes the estate's shares for those of another opening.
  set_opening(version.opening)
  @slot.set(version.estate)
  if version.files_opened != @files_opened { set_method(version.method) }
  @files_opened = version.files_opened
  note_typed_takers()
}

fn set_opening(opening: Int) {
  if opening != @opening_slot.value { @opening_slot.set(opening) }
}
