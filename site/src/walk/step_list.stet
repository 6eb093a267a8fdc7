import ../rules/settlement { Step }
import ../state/progress
import ../state/saved { money }
import ../words/narration
import ../parts/tone

// Every step, with what those that have been taken paid. A click goes forward or rewinds to one.
pub view StepList(on.choose) {
  <ol aria-label="Steps">
    for position, step in progress.settled.steps key position {
      is_taken = position <= progress.position
      title = narration.title(step, progress.settled)
      <li class={tone.of_step(step)} class.taken={is_taken}>
        <button
          class="plain"
          aria-label="Step {position + 1}: {title}"
          aria-current={if position == progress.position { "step" } else { none }}
          on.click={
            progress.go_to(position)
            on.choose()
          }
        >
          <span class="dot"></span>
          <span class="step-title">{title}</span>
          if is_taken and step is :pay(_, _) | :apportion(_) | :divide(_, _) {
            <span class="step-paid" class.short={is_short(step)}>{money(step.paid())}</span>
          }
        </button>
      </li>
    }
  </ol>
}

fn is_short(step: Step) -> Bool { step is :pay(_, payout) and payout.shortfall() > 0 }
