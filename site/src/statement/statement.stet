// The provisional statement, which is always of the figures as they were entered.
import icons { Icon }
import locale
import time
import ../parts/figures { Figures }
import ../parts/method_choice { MethodChoice }
import ../parts/what_if_notice { WhatIfNotice }
import ../rules/heirs
import ../rules/portions { Portion }
import ../rules/totals
import ../state/progress
import ../state/saved { money }
import ../words/comparison
import ../words/names
import ../words/narration
import ../words/questions
import ../words/sheets
import ./today { Today }

pub view Statement() {
  var date = Today.date()

  task follow_the_clock {
    loop {
      await sleep(today.until_next_minute(Clock.now()))
      @date = Today.date()
    }
  }

  // Timers stop while a device sleeps.
  task catch_up {
    loop {
      await Window.wait_for(["visibilitychange", "pageshow", "focus", "beforeprint"])
      @date = Today.date()
    }
  }

  // The page can't redraw during its own call of print, so beforeprint would be too late.
  action print() {
    skip if running

    @date = Today.date()
    await next_draw()
    Window.print()
  }

  <div class="statement">
    <aside>
      <button class="primary" on.click={print()}>
        <Icon name={icons.printer}/>"Print the statement"
      </button>
      <MethodChoice/>
      <p class="muted">"To keep a copy, choose “Save as PDF” when you print."</p>
      <WhatIfNotice/>
    </aside>
    <article class="panel">
      <Heading date={@date}/>
      <Questions/>
      <section>
        <h2>"Assets"</h2>
        <Figures
          label="Assets"
          sheet={sheets.of_assets(saved.estate.assets, saved.estate.currency)}
        />
      </section>
      <Payments/>
      if progress.as_entered.shows_shares() { <Shares/> } else { <Family/> }
      <Workings/>
    </article>
  </div>
}

view Heading(date: time.Date?) {
  live settled = progress.as_entered
  live balance = @settled.balance_after(@settled.last_position())

  <header>
    <p class="provisional">
      "Provisional statement" if saved.is_example { " · a made-up example" }
    </p>
    <h1>{names.of_estate(saved.estate)}</h1>
    <p class="muted">
      if date is some(day) { "Prepared on {locale.date(day, style: :long)}. " }
      "This is arithmetic to discuss with a lawyer, and isn’t legal advice."
    </p>
  </header>
  <section>
    <h2>"Summary"</h2>
    <Figures label="Summary" sheet={sheets.of_outcome(@settled, saved.estate.currency)}/>
    <p class="reconciliation">
      "Paid {money(@balance.paid)} + remaining {money(@balance.remaining)} "
      "= estate {money(@settled.total)}"
    </p>
  </section>
}

view Payments() {
  for index, payout in progress.as_entered.payouts key payout.class.id {
    name = names.of_class(payout.class)
    <section>
      <h2>"Class {index + 1}: {name}"</h2>
      <p>{narration.explain(:pay(index, payout), progress.as_entered, saved.estate.currency)}</p>
      if not payout.class.entries.is_empty() {
        <Figures label={name} sheet={sheets.of_payout(payout, saved.estate.currency)}/>
      }
    </section>
  }
}

view Family() {
  live settled = progress.as_entered

  <section class="family">
    <h2>"The family, {name_of_method()}"</h2>
    if @settled.rest().splits_to_show().is_empty() {
      <p>{narration.explain(:finish, @settled, saved.estate.currency)}</p>
    } else {
      <Heirs label="Heirs" portion={@settled.rest()}/>
    }
  </section>
}

view Shares() {
  live settled = progress.as_entered
  live currency = saved.estate.currency
  live paid = totals.of_those_paid(saved.estate, @settled.portions)

  <section>
    <h2>"Shares of the remainder"</h2>
    <p>{narration.explain(:apportion(@settled.apportioned), @settled, @currency)}</p>
    <Figures
      label="Shares of the remainder"
      sheet={sheets.of_apportionment(@settled.apportioned, @currency)}
    />
  </section>
  for portion in @settled.portions key portion.place {
    if portion.splits_to_show().is_empty() { continue }
    <section class="family">
      <h2>"{names.of_stake_to_start(portion.stake)}, {name_of_method()}"</h2>
      <Heirs label="Heirs of {names.of_stake(portion.stake)}" portion={portion}/>
    </section>
  }
  <section>
    <h2>"Who gets the remainder"</h2>
    if @paid.is_empty() {
      <p>{narration.explain(:finish, @settled, @currency)}</p>
    } else {
      <Figures label="Who gets the remainder" sheet={sheets.of_totals(@paid, @currency)}/>
    }
  </section>
}

fn name_of_method() -> Text {
  "{names.of_method(saved.method)} ({names.legal_term(saved.method)})"
}

view Heirs(label: Str, portion: Portion) {
  live currency = saved.estate.currency
  live lines = heirs.inheritances(portion.stake.in_line(), portion.splits)

  <Figures label={label} sheet={sheets.of_heirs(@lines, portion, @currency)}/>
  <ol>
    for index, division in portion.splits key index {
      <li>{narration.explain(:divide(portion.place, division), progress.as_entered, @currency)}</li>
    }
  </ol>
}

view Questions() {
  <section class="questions">
    <h2>"Questions for the lawyer"</h2>
    <ul>
      for question in questions.for_lawyer(saved.estate, progress.as_entered) {
        <li>{question}</li>
      }
    </ul>
  </section>
}

view Workings() {
  <section>
    <h2>"How this was worked out"</h2>
    <ul>
      <li>
        "No class receives anything until the earlier ones are paid in full. Every gift is "
        "treated as a sum of money, and no tax or interest is added."
      </li>
      <li>
        "In a class that falls short, each payment is reduced in proportion and rounded down. "
        "The leftover cents go one each to those who lost the most by rounding, and in a tie to "
        "whoever is listed first."
      </li>
      if saved.estate.classes.any(class => class.has_ticks()) { <RulesForTicks/> }
      if progress.as_entered.shows_shares() { <RulesForShares/> }
      <li>"{comparison.rule_of(saved.method)} A branch with no living member takes no share."</li>
      <li>
        "At each split in the family, the shares are rounded down, and the leftover cents go "
        "one each in the order of the family tree, from the top."
      </li>
    </ul>
  </section>
}

view RulesForTicks() {
  <li>
    "A debt or gift that’s noted as already paid is paid in full, in its class’s turn. If that "
    "class falls short, only the others are reduced, and they share what’s left in proportion. The "
    "assets are as they stood before any payment."
  </li>
  <li>
    "If less reaches a class than was already paid in it, only what reaches it is counted. Those "
    "already paid share that in proportion, and the others get nothing."
  </li>
}

view RulesForShares() {
  <li>
    "Each share of the remainder has a part, and what those leave is the rest, which goes to the "
    "family. Someone with a share keeps their place in the family, and any gift in a class."
  </li>
  <li>
    "A share fails if its taker’s name was typed and they have died, or if they were picked from "
    "the family tree and their branch has no living member. The rest fails if nobody in the tree "
    "is alive."
  </li>
  <li>
    "The remainder is split in proportion to the parts that stand, the rest included. Rounding and "
    "leftover cents are as in a class that falls short, with the rest listed last. If the parts that "
    "stand come to zero, the family takes it all, and with nobody alive there it stays in the estate."
  </li>
  <li>
    "A living taker is paid, even if their parent is alive. The share of someone in the tree who "
    "has died is divided {names.of_method(saved.method)}, with their children as the first "
    "generation. It’s never pooled with other money."
  </li>
}
