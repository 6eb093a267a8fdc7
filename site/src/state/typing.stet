// A field saves when the focus leaves it. This has it save before it could go with the focus in it.
import widgets/toasts
import ../words/refusals { Reason }
import ./saved

var is_unfinished = false

pub fn note_input() { @is_unfinished = true }

pub fn note_change() { @is_unfinished = false }

// Saves or refuses what's being typed, just as leaving the field would.
pub fn finish() {
  if not @is_unfinished { return }
  for (id, has_focus) in Window.find("input[id]", "id") {
    if has_focus { Window.report_change(id) }
  }
}

// A phone may discard a hidden tab with no further event.
task finish_when_left {
  loop {
    await Window.wait_for(["visibilitychange", "pagehide"])
    finish()
  }
}

// Says that what was typed for `line` wasn't saved. It's a toast, so that it moves nothing and is
// still seen if the screen changes.
pub action refuse(typed: Text, line: Text, reason: Reason) {
  overlap if running

  warning = refusals.of_typed(typed, line, reason, saved.estate)

  // A toast's time runs out in a hidden tab too, so leaving swaps it for one that has no limit.
  if Window.is_visible() {
    was_left = await race(
      () => {
        // Only a toast that has a button goes when its caller is stopped.
        _ = await toasts.show_with_button(warning, "OK", kind: :error, duration: 12s)
        false
      },
      () => {
        await Window.wait_for(["visibilitychange"])
        true
      },
    )
    if not was_left { return }
  }

  toasts.show(warning, kind: :error, duration: 0s)
}
