import ../rules/what_if
import ../state/progress
import ../state/saved { money }
import ../words/names

// A slider for supposing that the assets fetch more or less. It changes nothing that's saved.
pub view WhatIf() {
  live percentage = names.of_supposed(progress.supposed)
  live settled = progress.settled

  <section aria-label="What if" class.supposing={progress.is_supposing} tabindex="-1">
    <label for="what-if">"What if the assets fetch less?"</label>
    <div class="slider">
      // The arrow keys move the slider, so they mustn't step as well.
      <input
        id="what-if"
        type="range"
        min="0"
        max={what_if.most_percent}
        value={progress.supposed.percent}
        aria-valuetext={@percentage}
        on.input={progress.suppose(value)}
        on.keydown={event.stop_propagation()}
      />
      <output for="what-if">{@percentage}</output>
    </div>
    <p>
      if @settled.payouts.first_where(payout => payout.shortfall() > 0) is some(short) {
        "The money runs out at “{names.of_class(short.class)}”. "
      } else if what_if.last_due(@settled.payouts) is some(index) {
        last = @settled.payouts[index]
        "Below {money(@settled.asked())}, “{names.of_class(last.class)}” falls short. "
      }
      if progress.is_supposing {
        <button class="link" on.click={progress.suppose(100)}>
          "Back to {money(saved.total)}"
        </button>
      } else if 0 < @settled.asked() <= @settled.total {
        <button class="link" on.click={progress.show_shortfall()}>"Show me"</button>
      }
    </p>
  </section>
}
