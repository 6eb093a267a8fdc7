// The order of payment, as basins that each have to fill before they spill into the next.
import page
import ../rules/groups { Group }
import ../rules/payouts { Payout }
import ../state/progress
import ../state/saved
import ../state/saved { money }
import ../words/names
import ../parts/lettering
import ../parts/tone

// With more basins than this, their names go above and below in turn, to have twice the room.
const most_uncrowded = 6

// In ems, with ten classes at 1280 pixels. A wider word is made smaller to fit.
const room_for_a_word = 9.5

// In ems, which is enough for any 14 letters and their punctuation. A wider word may break.
const widest_whole_word = 15.0

pub view Cascade() {
  live settled = progress.settled
  live basins = @settled.payouts.size + 2

  task keep_current_in_view {
    restart on progress.position, saved.estate.classes

    loop {
      await next_draw()
      center_current()
      await Window.wait_for(["resize"])
    }
  }

  <div
    id="cascade"
    class="cascade"
    class.crowded={@basins > most_uncrowded}
    role="group"
    aria-label="How far the money has gone"
    style.--basins={@basins}
  >
    <Basin
      position={0}
      tone="for-estate"
      name="In the estate"
      level={level(progress.balance.remaining, @settled.total)}
    >
      <span class="caption">{money(progress.balance.remaining)}</span>
    </Basin>
    for index, payout in @settled.payouts key payout.class.id {
      <ClassBasin position={index + 1} payout={payout}/>
    }
    <RemainderBasin/>
  </div>
}

// It scrolls only sideways. Window.scroll_into_view would move the page as well.
fn center_current() {
  if progress.is_at_start { return Window.scroll("cascade", 0, 0) }
  frame = page.rect("#cascade") else return
  first = page.rect(".basin:first-child") else return
  current = page.rect(".basin.current") else return
  left = current.x - first.x + (current.width - frame.width) / 2.0
  Window.scroll("cascade", left.to_int() else return, 0)
}

// A ticked line has a level of its own.
data Compartment { due: Int, level: F64? }

view ClassBasin(position: Size, payout: Payout) {
  live is_taken = position <= progress.position
  live ticked_level = level_of(payout.ticked, @is_taken)
  live compartments = payout.class.entries.map(entry => Compartment {
    due: entry.amount.units,
    level: if entry.is_already_paid { @ticked_level } else { none },
  })

  <Basin
    position={position}
    tone={tone.of_kind(payout.class.kind)}
    name={names.of_class(payout.class)}
    level={level_of(payout.unticked, @is_taken)}
    compartments={@compartments}
    is_reached={@is_taken and payout.available > 0}
    is_short={@is_taken and payout.shortfall() > 0}
  >
    if payout.asked() == 0 {
      <span class="caption">"Nothing due"</span>
    } else if not @is_taken {
      <span class="caption">"{money(payout.asked())} due"</span>
    } else if payout.shortfall() > 0 {
      <span class="caption danger">"{names.percent(payout.paid(), payout.asked())} paid"</span>
    } else {
      <span class="caption">"Paid in full"</span>
    }
  </Basin>
}

view RemainderBasin() {
  live settled = progress.settled
  live is_taken = progress.position >= @settled.remainder_position()

  // What has yet to pass down the tree is still in the estate's basin.
  live received = if @is_taken { @settled.remainder - progress.balance.remaining } else { 0 }

  <Basin
    position={@settled.remainder_position()}
    tone="for-family"
    name={if @settled.has_shares() { "Remainder" } else { "Family" }}
    level={level(@received, @settled.total)}
    is_reached={@received > 0}
  >
    <span class="caption">
      if not @is_taken {
        "Whatever is left"
      } else if progress.balance.remaining > @settled.unclaimed() {
        "{money(@received)} so far"
      } else {
        {money(@received)}
      }
    </span>
  </Basin>
}

// A class has a compartment for each entry, as wide as it's due. Reducing the unticked ones in
// proportion is then the same as letting the water find one level.
view Basin(
  position: Size,
  tone: Literal,
  name: Str,
  level: F64,
  children: view(),
  compartments: [Compartment] = [],
  is_reached: Bool = false,
  is_short: Bool = false,
) {
  <button
    class="plain basin {tone}"
    class.reached={is_reached}
    class.short={is_short}
    class.current={position == min(progress.position, progress.settled.remainder_position())}
    style.--place={position}
    on.click={progress.go_to(position)}
  >
    <span class="vessel">
      <span class="water" style.height="{level.round_to(1)}%"></span>
      for index, compartment in compartments key index {
        if compartment.due == 0 { continue }
        <span class="compartment" style.flex-grow={compartment.due}>
          if compartment.level is some(own) {
            <span class="water" style.height="{own.round_to(1)}%"></span>
          }
        </span>
      }
    </span>
    <BasinName name={name}/>
    children()
  </button>
}

view BasinName(name: Str) {
  live one_word_a_line = name.replace(" ", " \n").replace("/", "/\n").replace("-", "-\n")

  <span class="basin-name">
    for index, word in @one_word_a_line.lines() key index {
      width = lettering.width(word)
      if width > widest_whole_word {
        <span class="breaks">{word}</span>
      } else {
        <span style.font-size="{min(room_for_a_word / width, 1.0).round_to(2)}em">{word}</span>
      }
      <wbr/>
    }
  </span>
}

fn level_of(group: Group, is_taken: Bool) -> F64 {
  if is_taken { level(group.paid(), group.asked()) } else { 0.0 }
}

fn level(part: Int, whole: Int) -> F64 { F64(part) * 100.0 / F64(max(whole, 1)) }
