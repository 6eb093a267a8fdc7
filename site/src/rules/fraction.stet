// An exact part of the remainder. It's shown beside the cents, and no payment is worked out from
// it.
pub type Fraction { pub readonly top: Int, pub readonly bottom: Int }

pub const whole = Fraction { top: 1, bottom: 1 }

// Returns `count` out of `shares` equal parts of this fraction, in lowest terms.
pub fn Fraction.part(self, count: Int, shares: Int) -> Fraction {
  (top, bottom) = (@top * count, @bottom * shares)
  divisor = greatest_common_divisor(top, bottom)
  Fraction { top: top / divisor, bottom: bottom / divisor }
}

pub fn Fraction.text(self) -> Text {
  if @top == @bottom { "all" } else { "{@top}/{@bottom}" }
}

fn greatest_common_divisor(a: Int, b: Int) -> Int {
  if b == 0 { a } else { greatest_common_divisor(b, a % b) }
}

expect whole.part(2, 3).part(1, 4).text() == "1/6"
expect whole.part(3, 3).text() == "all"
