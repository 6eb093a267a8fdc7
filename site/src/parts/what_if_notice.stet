import ../state/progress
import ../words/names

// For a screen that ignores the what-if slider.
pub view WhatIfNotice() {
  if progress.is_supposing {
    <p class="warning">
      "This uses the values that you entered, and not the what-if of "
      "{names.of_supposed(progress.supposed)}."
    </p>
  }
}
