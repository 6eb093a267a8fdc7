// The two ways in which a sum is split into pieces of whole cents. All amounts here are in cents.

// Splits `amount` into `count` equal pieces. The leftover cents go to the first pieces, one each.
pub fn split_equally(amount: Int, count: Size) -> List<Int> {
  proved require amount >= 0 and count > 0
  claim result.size == count and result.sum() == amount
  claim every i, piece in result {
    piece == amount / count + (if i < amount % count { 1 } else { 0 })
  }

  (each, leftover) = (amount / count, amount % count)
  var pieces = List<Int>()
  for i in 0..count {
    invariant pieces.sum() == i * each + min(i, leftover)

    pieces.push(if i < leftover { each + 1 } else { each })
  }

  pieces
}

// How far a piece falls short of its exact proportion, in parts of which `whole` make a cent. It's
// negative for a piece that was rounded up.
pub spec fn rounding_loss(amount: Int, weight: Int, whole: Int, piece: Int) -> Int {
  amount * weight - piece * whole
}

// Whether each piece that was rounded up would have lost more than any that wasn't, or as much
// while coming before it.
spec fn are_cents_in_order(losses: [Int], whole: Int) -> Bool {
  every up in 0..losses.size {
    every down in 0..losses.size {
      if losses[up] < 0 and losses[down] >= 0 {
        losses[up] + whole > losses[down] or (losses[up] + whole == losses[down] and up < down)
      }
    }
  }
}

// Whether `pieces` add up to `amount`, each is less than a cent from its exact proportion, and the
// leftover cents went in the stated order.
pub spec fn is_in_proportion(amount: Int, weights: [Int], pieces: [Int]) -> Bool {
  if pieces.size != weights.size { return false }
  whole = weights.sum()
  losses = range_list(0, pieces.size).map(i => rounding_loss(amount, weights[i], whole, pieces[i]))
  pieces.sum() == amount
    and (every loss in losses { -whole < loss < whole })
    and are_cents_in_order(losses, whole)
}

pub proof fn is_within_a_cent(amount: Int, weights: [Int], pieces: [Int], i: Size) {
  require i < weights.size and is_in_proportion(amount, weights, pieces)

  spec whole = weights.sum()
  claim -whole < rounding_loss(amount, weights[i], whole, pieces[i]) < whole

  losses = range_list(0, pieces.size).map(k => rounding_loss(amount, weights[k], whole, pieces[k]))
  prove -whole < losses[i] < whole
}

// A piece in proportion is its exact proportion rounded down, or one cent more.
pub proof fn is_rounded_up_or_down(amount: Int, weights: [Int], pieces: [Int], i: Size) {
  require amount >= 0 and i < weights.size and weights[i] >= 0
  claim if is_in_proportion(amount, weights, pieces) {
    loss = rounding_loss(amount, weights[i], weights.sum(), pieces[i])
    pieces[i] == amount * weights[i] / weights.sum() + (if loss < 0 { 1 } else { 0 })
  }

  if not is_in_proportion(amount, weights, pieces) { return }
  whole = weights.sum()
  losses = range_list(0, pieces.size).map(k => rounding_loss(amount, weights[k], whole, pieces[k]))
  prove -whole < losses[i] < whole
}

// Splits `amount` in proportion to `weights`. Each piece is rounded down, and then the leftover
// cents go to those that lost the most by that, one each. In a tie, the earlier one comes first.
pub fn split_in_proportion(amount: Int, weights: [Int]) -> List<Int> {
  proved require amount >= 0 and weights.sum() > 0 and weights.all(weight => weight >= 0)
  claim is_in_proportion(amount, weights, result)
  claim every piece in result { piece >= 0 }

  whole = weights.sum()
  var (pieces, losses) = round_down(amount, weights, whole)
  leftover = amount - pieces.sum()
  for given in 0..leftover {
    invariant pieces.size == weights.size and losses.size == weights.size
    invariant pieces.sum() == amount - leftover + given
    invariant losses.sum() == (leftover - given) * whole
    invariant every i, loss in losses {
      loss == rounding_loss(amount, weights[i], whole, pieces[i])
    }

    invariant every loss in losses { -whole < loss < whole }
    invariant every piece in pieces { piece >= 0 }
    invariant are_cents_in_order(losses, whole)

    next = first_largest(losses)
    prove losses[next] > 0
    pieces[next] += 1
    losses[next] -= whole
  }

  pieces
}

// Whether the piece at `index` is more than its exact proportion of all the pieces.
pub fn is_rounded_up(weights: [Int], pieces: [Int], index: Size) -> Bool {
  i128(pieces[index]) * i128(weights.sum()) > i128(weights[index]) * i128(pieces.sum())
}

// Those that missed a leftover cent only because one that lost as much is listed before them. The
// winners are those that got it in such a tie.
pub fn tied_for_a_cent(weights: [Int], pieces: [Int], with_winners: Bool = false) -> List<Size> {
  (whole, amount) = (i128(weights.sum()), i128(pieces.sum()))

  // These are in parts of which `whole` make a cent. Getting one took that much off a loss.
  losses = List.filled_by(weights.size, i => i128(weights[i]) * amount - i128(pieces[i]) * whole)
  var tied = List<Size>()
  for index, loss in losses {
    if loss > 0 and losses.has(loss - whole) { tied.push(index) }
    if with_winners and loss < 0 and losses.has(loss + whole) { tied.push(index) }
  }

  tied
}

// Returns the pieces, rounded down, and what each lost by that.
fn round_down(amount: Int, weights: [Int], whole: Int) -> (List<Int>, List<Int>) {
  proved require amount >= 0 and whole > 0 and weights.all(weight => weight >= 0)
  claim result.0.size == weights.size and result.1.size == weights.size
  claim result.0.sum() * whole + result.1.sum() == amount * weights.sum()
  claim every piece in result.0 { piece >= 0 }
  claim every i, loss in result.1 {
    0 <= loss < whole and loss == rounding_loss(amount, weights[i], whole, result.0[i])
  }

  var pieces = List<Int>(), losses = List<Int>()
  for at, weight in weights {
    invariant pieces.sum() * whole + losses.sum() == amount * weights[..at].sum()

    // The product of two large sums of cents doesn't fit in an Int.
    exact = i128(amount) * i128(weight)
    pieces.push(Int(exact / i128(whole)))
    losses.push(Int(exact % i128(whole)))
  }

  (pieces, losses)
}

fn first_largest(numbers: [Int]) -> Size {
  proved require numbers.size > 0
  claim result < numbers.size
  claim every i, number in numbers {
    if i < result { number < numbers[result] } else { number <= numbers[result] }
  }

  var largest: Size = 0
  for i, number in numbers {
    if number > numbers[largest] { largest = i }
  }

  largest
}
