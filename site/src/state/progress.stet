// How far the executors have stepped through the estate.
import ../rules/descent { Method }
import ../rules/settlement
import ./saved

pub var method = Method.by_branch
var wanted_position: Size = 0

pub live settled = settlement.settle(saved.estate, saved.total, @method)

// A change to the estate can leave fewer steps than there were.
pub live position: Size = min(@wanted_position, @settled.last_position())
pub live step = @settled.steps[@position]
pub live balance = @settled.balance_after(@position)
pub live is_at_start = @position == 0
pub live is_at_end = @position == @settled.last_position()

pub fn go_to(position: Size) { @wanted_position = position }

pub fn go_forward() {
  if not @is_at_end { go_to(@position + 1) }
}

pub fn go_back() {
  if @position > 0 { go_to(@position - 1) }
}
