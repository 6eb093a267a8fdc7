// A field saves when the focus leaves it. This has it save before it could go with the focus in it.
var is_unfinished = false

pub fn note_input() { @is_unfinished = true }

pub fn note_change() { @is_unfinished = false }

// Saves or refuses what's being typed, just as leaving the field would.
pub fn finish() {
  if not @is_unfinished { return }
  for (id, has_focus) in Window.find("input[id]", "id") {
    if has_focus { Window.report_change(id) }
  }
}

// A phone may discard a hidden tab with no further event.
task finish_when_left {
  loop {
    await Window.wait_for(["visibilitychange", "pagehide"])
    finish()
  }
}
