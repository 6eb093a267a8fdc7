import ../chart/family_chart { FamilyChart }
import ../parts/figures { Figures }
import ../parts/what_if_notice { WhatIfNotice }
import ../rules/contrasts
import ../rules/descent { Method }
import ../rules/settlement
import ../state/progress
import ../state/saved
import ../state/screens
import ../words/comparison
import ../words/names
import ../words/sheets

// Both methods side by side, for the figures as they were entered.
pub view Compare() {
  live settled = progress.as_entered
  live compared = contrasts.of_estate(saved.estate, @settled.apportioned)

  <div class="compare">
    <hgroup>
      <h1>"By branch, or by generation?"</h1>
      <p class="verdict">
        {comparison.verdict(@compared, @settled.apportioned, saved.estate.currency)}
      </p>
      <WhatIfNotice/>
    </hgroup>
    if not @compared.is_empty() {
      <div class="methods">
        for method in Method.all { <MethodCard method={method}/> }
      </div>
      <div class="panel">
        <Figures
          label="Comparison"
          sheet={sheets.of_comparison(@compared, @settled.has_shares(), saved.estate.currency)}
        />
      </div>
    }
  </div>
}

view MethodCard(method: Method) {
  live settled = settlement.settle(saved.estate, saved.total, method)
  live name = names.of_method(method)

  fn replay() {
    progress.replay_family(method)
    screens.show(:walk)
  }

  <section class="panel">
    <header>
      <h2>"Divided {@name} " <small>{names.legal_term(method)}</small></h2>
      if @settled.family_position() < @settled.last_position() {
        <button class="small" aria-label="Step through it {@name}" on.click={replay()}>
          "Step through it"
        </button>
      }
    </header>
    <p>{comparison.rule_of(method)}</p>
    if not @settled.has_shares() or @settled.rest().cents > 0 {
      <FamilyChart
        label="The family tree, divided {@name}"
        portion={@settled.rest()}
        splits={@settled.rest().splits}
      />
    }
  </section>
}
