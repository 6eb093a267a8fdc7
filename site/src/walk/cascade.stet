// The order of payment, as basins that each have to fill before they spill into the next.
import ../rules/payouts { Payout }
import ../state/progress
import ../state/saved { money }
import ../words/names
import ../parts/tone

pub view Cascade() {
  live settled = progress.settled

  <div
    class="cascade"
    role="group"
    aria-label="How far the money has gone"
    style.--basins={@settled.payouts.size + 2}
  >
    <Basin
      position={0}
      tone="for-estate"
      name="In the estate"
      level={level(progress.balance.remaining, @settled.total)}
    >
      <span class="caption">{money(progress.balance.remaining)}</span>
    </Basin>
    for index, payout in @settled.payouts key payout.class.id {
      <ClassBasin position={index + 1} payout={payout}/>
    }
    <FamilyBasin/>
  </div>
}

view ClassBasin(position: Size, payout: Payout) {
  live is_taken = position <= progress.position
  live paid = if @is_taken { payout.paid() } else { 0 }

  <Basin
    position={position}
    tone={tone.of_kind(payout.class.kind)}
    name={names.of_class(payout.class)}
    level={level(@paid, payout.asked())}
    compartments={payout.due}
    is_reached={@is_taken and payout.available > 0}
    is_short={@is_taken and payout.shortfall() > 0}
  >
    if payout.asked() == 0 {
      <span class="caption">"Nothing due"</span>
    } else if not @is_taken {
      <span class="caption">"{money(payout.asked())} due"</span>
    } else if payout.shortfall() > 0 {
      <span class="caption danger">"{names.percent(@paid, payout.asked())} paid"</span>
    } else {
      <span class="caption">"Paid in full"</span>
    }
  </Basin>
}

view FamilyBasin() {
  live settled = progress.settled
  live is_taken = progress.position >= @settled.family_position()
  live received = if @is_taken { @settled.remainder - @settled.unclaimed() } else { 0 }

  <Basin
    position={@settled.family_position()}
    tone="for-family"
    name="Family"
    level={level(@received, @settled.total)}
    is_reached={@received > 0}
  >
    <span class="caption">
      if @is_taken { {money(@received)} } else { "Whatever is left" }
    </span>
  </Basin>
}

// A class has a compartment for each entry, as wide as it's due. Reducing them all in proportion is
// then the same as letting the water find one level.
view Basin(
  position: Size,
  tone: Literal,
  name: Str,
  level: F64,
  children: view(),
  compartments: [Int] = [],
  is_reached: Bool = false,
  is_short: Bool = false,
) {
  <button
    class="plain basin {tone}"
    class.reached={is_reached}
    class.short={is_short}
    class.current={position == progress.position}
    style.--place={position}
    on.click={progress.go_to(position)}
  >
    <span class="vessel">
      <span class="water" style.height="{level.round_to(1)}%"></span>
      for index, due in compartments key index {
        if due > 0 { <span class="compartment" style.flex-grow={due}></span> }
      }
    </span>
    <span class="basin-name">{name}</span>
    children()
  </button>
}

fn level(part: Int, whole: Int) -> F64 { F64(part) * 100.0 / F64(max(whole, 1)) }
