import ../state/progress

// For a screen that ignores the what-if slider.
pub view WhatIfNotice() {
  if progress.percent != 100 {
    <p class="warning">
      "This uses the values that you entered, and not the what-if of {progress.percent}%."
    </p>
  }
}
