import icons { Icon }
import ../chart/family_chart { FamilyChart }
import ../parts/figures { Figures }
import ../parts/method_choice { MethodChoice }
import ../rules/totals
import ../state/estate_files
import ../state/progress
import ../state/saved
import ../state/screens
import ../words/names
import ../words/narration
import ../words/sheets
import ./balance { Balance }
import ./cascade { Cascade }
import ./step_list { StepList }
import ../parts/tone
import ./what_if_panel { WhatIf }

pub view Walk() {
  <div class="walk">
    <hgroup class="title">
      <h1>{names.of_estate(saved.estate)}</h1>
      if saved.is_example {
        <p>
          "A made-up example. "
          <button class="link" on.click={estate_files.start_blank()}>
            "Enter your own estate"
          </button>
        </p>
      }
    </hgroup>
    <div class="balance"><Balance/></div>
    <article class="stage panel {tone.of_step(progress.step)}" tabindex="-1">
      <header id="step-heading">
        <hgroup>
          <p class="step-number">"Step {progress.position + 1} of {progress.settled.steps.size}"</p>
          <h2>{narration.title(progress.step, progress.settled)}</h2>
        </hgroup>
        <Stepper/>
      </header>
      <div class="narration">
        <p role="status">
          {narration.explain(progress.step, progress.settled, saved.estate.currency)}
        </p>
        if progress.is_at_end { <WhatNext/> }
      </div>
      <Picture/>
      <Working/>
      if progress.is_at_end and progress.settled.shows_shares() { <Totals/> }
    </article>
    <div class="what-if"><WhatIf/></div>
    <aside>
      <MethodChoice/>
      <StepList on.choose={Window.scroll_into_view("step-heading")}/>
    </aside>
  </div>
}

view WhatNext() {
  live other = saved.method.other()

  <div class="row">
    if progress.position > progress.settled.family_position() {
      <button on.click={progress.choose_method(@other)}>
        <Icon name={icons.rewind}/>"Rewind, and divide {names.of_method(@other)}"
      </button>
      <button on.click={screens.show(:compare)}>
        <Icon name={icons.columns_2}/>"See both side by side"
      </button>
    }
    <button on.click={screens.show(:statement)}>
      <Icon name={icons.file_text}/>"See the statement"
    </button>
  </div>
}

view Picture() {
  live place = if progress.step is :divide(of, _) { of } else { progress.settled.rest().place }
  live splits = progress.settled.splits_until(progress.position, @place)

  // With shares, no one chart shows where it all went.
  if @splits.is_empty() or (progress.is_at_end and progress.settled.has_shares()) {
    <Cascade/>
  } else {
    <FamilyChart
      key={@place}
      label="The family tree"
      portion={progress.settled.portions[@place]}
      splits={@splits}
      marks_latest={not progress.is_at_end}
    />
  }
}

view Working() {
  live currency = saved.estate.currency

  match progress.step {
    :gather => <Figures
      label="Assets"
      sheet={sheets.of_assets(saved.estate.assets, @currency, supposed: progress.supposed)}
    />
    :pay(_, payout) => <Figures label="Payments" sheet={sheets.of_payout(payout, @currency)}/>
    :apportion(apportioned) => <Figures
      label="Shares of the remainder"
      sheet={sheets.of_apportionment(apportioned, @currency)}
    />
    :divide(place, division) => <Figures
      label="Shares"
      sheet={sheets.of_split(division, progress.settled.portions[place], @currency)}
    />
    :finish => <Figures label="Outcome" sheet={sheets.of_outcome(progress.settled, @currency)}/>
  }
}

// With shares, this takes the place of the last step's chart.
view Totals() {
  live paid = totals.of_those_paid(saved.estate, progress.settled.portions)

  if not @paid.is_empty() {
    <Figures label="Who gets the remainder" sheet={sheets.of_totals(@paid, saved.estate.currency)}/>
  }
}

// The buttons aren't disabled outright at either end, since that would take the focus away.
view Stepper() {
  <div class="stepper">
    <button
      aria-keyshortcuts="ArrowLeft"
      aria-disabled={progress.is_at_start}
      on.click={progress.go_back()}
    >
      <Icon name={icons.arrow_left}/>"Back"
    </button>
    <button
      class="primary"
      aria-keyshortcuts="ArrowRight"
      aria-disabled={progress.is_at_end}
      on.click={progress.go_forward()}
    >
      "Next step"<Icon name={icons.arrow_right}/>
    </button>
  </div>
}
