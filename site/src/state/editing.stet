// Making one edit to the estate, as a step that can be undone.
import widgets/toasts
import ../rules/edits { Edit }
import ../words/refusals
import ./history
import ./saved

pub fn unused_id() -> Int { saved.newest().estate.unused_id() }

// Fails with the flaw that the change would leave in the estate, if any.
pub fn apply(wanted: Edit) { history.replace(edits.apply(saved.newest().estate, wanted)) }

// Returns false, and says why, if the change is refused.
pub fn change(wanted: Edit) -> ignorable Bool {
  apply(wanted) catch flaw {
    toasts.show(refusals.of_flaw(flaw, saved.estate), kind: :warning)
    return false
  }

  true
}
