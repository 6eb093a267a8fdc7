// How far the executors have stepped through the estate.
import ../rules/descent { Method }
import ../rules/settlement
import ../rules/what_if { Percent }
import ./saved

var wanted_position: Size = 0

// What the assets are supposed to fetch, as a percentage of the values that were entered.
pub var percent: Percent = 100

pub live settled =
  settlement.settle(saved.estate, what_if.scale(saved.total, @percent), saved.method)

pub live as_entered = settlement.settle(saved.estate, saved.total, saved.method)

// A change to the estate can leave fewer steps than there were.
pub live position: Size = min(@wanted_position, @settled.last_position())
pub live step = @settled.steps[@position]
pub live balance = @settled.balance_after(@position)
pub live is_at_start = @position == 0
pub live is_at_end = @position == @settled.last_position()

pub fn go_to(position: Size) { @wanted_position = position }

pub fn go_forward() {
  if not @is_at_end { go_to(@position + 1) }
}

pub fn go_back() {
  if @position > 0 { go_to(@position - 1) }
}

// The two methods agree until the family's first step, so that's as far as a change rewinds.
pub fn choose_method(chosen: Method) {
  if chosen == saved.method { return }
  go_to(min(@position, @settled.family_position()))
  saved.set_method(chosen)
}

pub fn start_over() { (@wanted_position, @percent) = (0, 100) }

pub fn replay_family(chosen: Method) {
  saved.set_method(chosen)
  @percent = 100
  go_to(@settled.family_position())
}

pub fn suppose(chosen: Percent) { @percent = chosen }

pub fn show_shortfall() {
  suppose(what_if.percent_for_shortfall(@settled.payouts, saved.total))
  if @settled.payouts.find_where(payout => payout.shortfall() > 0) is some(index) {
    go_to(index + 1)
  }
}
