// How far the executors have stepped through the estate.
import ../rules/descent { Method }
import ../rules/settlement
import ../rules/what_if { Percent }
import ./saved

var wanted_position: Size = 0

var choice = what_if.Choice.percent(100)

pub live as_entered = settlement.settle(saved.estate, saved.total, saved.method)
pub live supposed = what_if.suppose(@choice, saved.total, @as_entered.payouts)
pub live is_supposing = not @supposed.is_as_entered()
pub live settled = settlement.settle(saved.estate, @supposed.cents, saved.method)

// A change to the estate can leave fewer steps than there were.
pub live position: Size = min(@wanted_position, @settled.last_position())
pub live step = @settled.steps[@position]
pub live balance = @settled.balance_after(@position)
pub live is_at_start = @position == 0
pub live is_at_end = @position == @settled.last_position()

pub fn go_to(position: Size) { @wanted_position = position }

pub fn go_forward() {
  if not @is_at_end { go_to(@position + 1) }
}

pub fn go_back() {
  if @position > 0 { go_to(@position - 1) }
}

// The two methods agree until the family's first step, so that's as far as a change rewinds.
pub fn choose_method(chosen: Method) {
  if chosen == saved.method { return }
  go_to(min(@position, @settled.family_position()))
  saved.set_method(chosen)
}

pub fn start_over() { (@wanted_position, @choice) = (0, :percent(100)) }

pub fn replay_family(chosen: Method) {
  saved.set_method(chosen)
  suppose(100)
  go_to(@settled.family_position())
}

pub fn suppose(chosen: Percent) { @choice = :percent(chosen) }

pub fn show_shortfall() {
  @choice = :shortfall
  if what_if.last_due(@as_entered.payouts) is some(index) { go_to(index + 1) }
}
