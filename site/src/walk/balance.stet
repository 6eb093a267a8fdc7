import ../state/progress
import ../state/saved { money }
import ../words/names
import ../parts/tone

// The sum that holds at every step, and a bar of the estate that fills as it's paid out.
pub view Balance() {
  live total = progress.settled.total

  <section aria-label="Balance">
    <dl class="sum">
      <div><dt>"Paid so far"</dt><dd>{money(progress.balance.paid)}</dd></div>
      <div class="plus"><dt>"Remaining"</dt><dd>{money(progress.balance.remaining)}</dd></div>
      <div class="equals">
        <dt>
          "Whole estate"
          if progress.is_supposing {
            <b class="warning">", at {names.of_supposed(progress.supposed)}"</b>
          }
        </dt>
        <dd>{money(@total)}</dd>
      </div>
    </dl>
    <div class="bar" aria-hidden="true">
      for position, step in progress.settled.steps key position {
        paid = if position <= progress.position { step.paid() } else { 0 }
        <span
          class={tone.of_step(step)}
          style.width="{(F64(paid) * 100.0 / F64(max(@total, 1))).round_to(2)}%"
        ></span>
      }
    </div>
  </section>
}
