// An exact part of the sum that's being divided. It's shown beside the cents, and no payment is
// worked out from it.
pub type Fraction { pub readonly top: Int, pub readonly bottom: Int }
  claim 0 < @top <= @bottom
  // It's in lowest terms.
  claim every d: Int {
    if d > 1 { @top % d != 0 or @bottom % d != 0 }
  }

pub const whole = Fraction { top: 1, bottom: 1 }

// Whether this is exactly `count` out of `pieces` equal parts of `larger`.
pub spec fn Fraction.is_part_of(self, larger: Fraction, count: Int, pieces: Int) -> Bool {
  @top * (larger.bottom * pieces) == @bottom * (larger.top * count)
}

// Returns `count` out of `pieces` equal parts of this fraction, in lowest terms.
pub fn Fraction.part(self, count: Int, pieces: Int) -> Fraction {
  proved require 0 < count <= pieces
  claim result.is_part_of(self, count, pieces)

  (top, bottom) = (@top * count, @bottom * pieces)
  divisor = greatest_common_divisor(top, bottom)
  prove every d: Int {
    if d > 1 { top / divisor % d != 0 or bottom / divisor % d != 0 }
  } by {
    factors_combine(top, divisor, d)
    factors_combine(bottom, divisor, d)
  }

  Fraction { top: top / divisor, bottom: bottom / divisor }
}

pub fn Fraction.text(self) -> Text {
  if @top == @bottom { "all" } else { "{@top}/{@bottom}" }
}

fn greatest_common_divisor(a: Int, b: Int) -> Int {
  proved require a > 0 and b >= 0
  claim result > 0 and a % result == 0 and b % result == 0
  claim every d: Int {
    if d > 0 and a % d == 0 and b % d == 0 { d <= result }
  }

  if b == 0 { a } else { greatest_common_divisor(b, a % b) }
}

// A factor of what's left after one division would have made a greater divisor.
proof fn factors_combine(number: Int, divisor: Int, factor: Int) {
  require number >= 0 and divisor > 0 and number % divisor == 0
  claim if factor > 1 and number / divisor % factor == 0 {
    number % (divisor * factor) == 0 and divisor * factor > divisor
  }
}

expect whole.part(2, 3).part(1, 4).text() == "1/6"
expect whole.part(3, 3).text() == "all"

// Compare takes two parts to be the same only if they're written alike.
test "a part is in lowest terms" {
  first = whole.part(each(1, 2, 3, 4), each(4, 6, 9))
  for pieces in 1..=12 {
    for count in 1..=pieces {
      part = first.part(count, pieces)
      for divisor in 2..=part.top { expect part.top % divisor != 0 or part.bottom % divisor != 0 }
    }
  }
}
