// Replacing the estate one step at a time, so that each step can be undone.
import extra/undo
import ../rules/descent { Method }
import ../rules/estate { Estate }
import ./saved { Kept }

// Choosing a method isn't a step, so Undo leaves the method alone, except across a step that set
// it. `method_steps` counts those so far, which means that it differs on the two sides of one.
data Version { kept: Kept, method: Method, method_steps: Int }

var versions = undo.History<Version>.new(max_steps: 200)
var method_steps = 0

pub live can_undo = @versions.can_undo()
pub live can_redo = @versions.can_redo()

pub fn replace(next: Estate) {
  before = current_version()
  if next == before.kept.estate { return }
  @versions.record(before)
  saved.set_estate(next)
}

// A file brings its own method. One that changes nothing leaves nothing to undo.
pub fn replace_from_file(next: Estate, method: Method) {
  before = current_version()
  saved.draw_new_origin()
  if next == before.kept.estate and method == before.method { return }
  @versions.record(before)
  @method_steps += 1
  saved.set_estate(next)
  saved.set_method(method)
}

pub fn undo_change() {
  var version = current_version()
  if @versions.undo(edit version) { switch_to(version) }
}

pub fn redo_change() {
  var version = current_version()
  if @versions.redo(edit version) { switch_to(version) }
}

pub fn clear() { @versions.clear() }

fn current_version() -> Version {
  kept = saved.newest()
  Version { kept, method: saved.method, method_steps: @method_steps }
}

fn switch_to(version: Version) {
  saved.restore(version.kept)
  if version.method_steps != @method_steps { saved.set_method(version.method) }
  @method_steps = version.method_steps
}
