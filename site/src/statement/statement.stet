// The provisional statement, which is always of the figures as they were entered.
import icons { Icon }
import locale
import time
import ../parts/figures { Figures }
import ../parts/method_choice { MethodChoice }
import ../parts/what_if_notice { WhatIfNotice }
import ../rules/heirs
import ../state/progress
import ../state/saved { money }
import ../words/names
import ../words/narration
import ../words/questions
import ../words/sheets
import ./today { Today }

pub view Statement() {
  var date = Today.date()

  task follow_the_clock {
    loop {
      await sleep(today.until_next_minute(Clock.now()))
      @date = Today.date()
    }
  }

  // Timers stop while a device sleeps.
  task catch_up {
    loop {
      await Window.wait_for(["visibilitychange", "pageshow", "focus", "beforeprint"])
      @date = Today.date()
    }
  }

  // The page can't redraw during its own call of print, so beforeprint would be too late.
  action print() {
    skip if running

    @date = Today.date()
    await next_draw()
    Window.print()
  }

  <div class="statement">
    <aside>
      <button class="primary" on.click={print()}>
        <Icon name={icons.printer}/>"Print the statement"
      </button>
      <MethodChoice/>
      <p class="muted">"To keep a copy, choose “Save as PDF” when you print."</p>
      <WhatIfNotice/>
    </aside>
    <article class="panel">
      <Heading date={@date}/>
      <Questions/>
      <section>
        <h2>"Assets"</h2>
        <Figures
          label="Assets"
          sheet={sheets.of_assets(saved.estate.assets, saved.estate.currency)}
        />
      </section>
      <Payments/>
      <Family/>
      <Workings/>
    </article>
  </div>
}

view Heading(date: time.Date?) {
  live settled = progress.as_entered
  live balance = @settled.balance_after(@settled.last_position())

  <header>
    <p class="provisional">
      "Provisional statement" if saved.is_example { " · a made-up example" }
    </p>
    <h1>{names.of_estate(saved.estate)}</h1>
    <p class="muted">
      if date is some(day) { "Prepared on {locale.date(day, style: :long)}. " }
      "This is arithmetic to discuss with a lawyer, and isn’t legal advice."
    </p>
  </header>
  <section>
    <h2>"Summary"</h2>
    <Figures label="Summary" sheet={sheets.of_outcome(@settled, saved.estate.currency)}/>
    <p class="reconciliation">
      "Paid {money(@balance.paid)} + remaining {money(@balance.remaining)} "
      "= estate {money(@settled.total)}"
    </p>
  </section>
}

view Payments() {
  for index, payout in progress.as_entered.payouts key payout.class.id {
    name = names.of_class(payout.class)
    <section>
      <h2>"Class {index + 1}: {name}"</h2>
      <p>{narration.explain(:pay(payout), progress.as_entered, saved.estate.currency)}</p>
      if not payout.class.entries.is_empty() {
        <Figures label={name} sheet={sheets.of_payout(payout, saved.estate.currency)}/>
      }
    </section>
  }
}

view Family() {
  live settled = progress.as_entered
  live currency = saved.estate.currency

  <section class="family">
    <h2>"The family, {names.of_method(@settled.method)} ({names.legal_term(@settled.method)})"</h2>
    if @settled.remainder == 0 or @settled.rest().splits.is_empty() {
      <p>{narration.explain(:finish, @settled, @currency)}</p>
    } else {
      <Figures
        label="Heirs"
        sheet={sheets.of_heirs(
          heirs.inheritances(saved.estate.family, @settled.rest().splits),
          @currency,
        )}
      />
      <ol>
        for index, division in @settled.rest().splits key index {
          <li>
            {narration.explain(:divide(@settled.rest().place, division), @settled, @currency)}
          </li>
        }
      </ol>
    }
  </section>
}

view Questions() {
  <section class="questions">
    <h2>"Questions for the lawyer"</h2>
    <ul>
      for question in questions.for_lawyer(saved.estate, progress.as_entered) {
        <li>{question}</li>
      }
    </ul>
  </section>
}

view Workings() {
  <section>
    <h2>"How this was worked out"</h2>
    <ul>
      <li>
        "No class receives anything until the earlier ones are paid in full. Every gift is "
        "treated as a sum of money, and no tax or interest is added."
      </li>
      <li>
        "In a class that falls short, each payment is reduced in proportion and rounded down. "
        "The leftover cents go one each to those who lost the most by rounding, and in a tie to "
        "whoever is listed first."
      </li>
      <li>"{narration.rule_of(saved.method)} A branch with no living member takes no share."</li>
      <li>
        "At each split in the family, the shares are rounded down, and the leftover cents go "
        "one each in the order of the family tree, from the top."
      </li>
    </ul>
  </section>
}
