expect split_equally(100, 3) == [34, 33, 33]
expect split_equally(2, 3) == [1, 1, 0]
expect split_equally(0, 2) == [0, 0]

test "a leftover cent goes to the piece that lost the most by rounding down" {
  // The exact pieces are 14.29, 28.57 and 57.14.
  expect split_in_proportion(100, [100, 200, 400]) == [14, 29, 57]
}

test "in a tie, leftover cents go in the order listed" {
  expect split_in_proportion(101, [500, 500, 500]) == [34, 34, 33]
}

test "a weight of nothing gets no leftover cent, even if it's first" {
  expect split_in_proportion(1, [0, 5, 5]) == [0, 1, 0]
}

test "sums whose product is too large for 64 bits are still exact" {
  large = 99_999_999_999_999
  expect split_in_proportion(large, [large, large]) == [50_000_000_000_000, 49_999_999_999_999]
}

test "it matches sorting by the remainders" (amount: u16, first: u16, others: List<u16>) {
  weights = [Int(first) + 1] + others.map(weight => Int(weight))
  whole = weights.sum()
  var expected = weights.map(weight => amount * weight / whole)
  order = List.filled_by(weights.size, i => i).sorted_by(i => -(amount * weights[i] % whole))
  leftover = amount - expected.sum()
  for i in order[..leftover] { expected[i] += 1 }
  expect split_in_proportion(amount, weights) == expected
}
