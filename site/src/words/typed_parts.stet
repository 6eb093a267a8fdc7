// Parts of the remainder as people type them.
import ../rules/estate { Currency }
import ../rules/parts { Hundredths, Part, Percentage, Ratio }
import ./amounts

// Reads "12.5", "12.5%", "1/3", a blank, which is zero, and in euros "12,5".
pub fn read(typed: Str, currency: Currency) -> Part? {
  trimmed = typed.trim()
  if trimmed.is_empty() { return :percent(0) }
  if trimmed.cut('/') is (above, some(below)) {
    (top, bottom) = (try above.trim().parse_digits(10), try below.trim().parse_digits(10))
    if not (0 <= top <= bottom and 1 <= bottom <= parts.most_bottom) { return none }
    return :fraction(Ratio { top, bottom })
  }

  number = (trimmed.strip_suffix("%") else trimmed).trim()
  :percent(try Percentage.of(Hundredths.units(try amounts.read_hundredths(number, currency))))
}

pub fn show(part: Part) -> Text {
  match part {
    :percent(percentage) => {
      (units, decimals) = (percentage.units / 100, (percentage.units % 100).zero_pad(2))
      if decimals == "00" {
        "{units}%"
      } else {
        "{units}.{decimals.strip_suffix("0") else decimals}%"
      }
    }
    :fraction(ratio) => "{ratio.top}/{ratio.bottom}"
  }
}

// Zero is left blank, so that there's nothing to delete before typing.
pub fn write(part: Part) -> Text {
  if part == :percent(0) { "" } else { show(part) }
}
