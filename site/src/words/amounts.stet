// Amounts as people type them.
import ../rules/entries { Amount, Money }
import ../rules/estate { Currency }

// Reads "1250", "$1,250.5", a blank, which is zero, and in euros "1250,5". It won't guess at
// "1.250", or at "12,50" in dollars, since a wrong guess would be off by a factor of a hundred or a
// thousand. Nor does it take another currency's symbol, since nothing is converted.
pub fn read(typed: Str, currency: Currency) -> Amount? {
  trimmed = typed.trim()
  if trimmed.is_empty() { return 0 }
  number = (trimmed.strip_prefix(currency.symbol) else trimmed).trim()
  Amount.of(Money.units(try read_hundredths(number, currency)))
}

// Reads a number that has no sign or symbol, and up to two decimals.
pub fn read_hundredths(number: Str, currency: Currency) -> Int? {
  mark: u8 = if currency == :euro and has_decimal_comma(number) { ',' } else { '.' }
  (whole, after_mark) = number.cut(mark)
  cents = after_mark else ""
  if not is_grouped(whole) or not are_digits(cents) or cents.size > 2 { return none }
  if whole.is_empty() and cents.is_empty() { return none }
  "{whole.replace(",", "")}{cents.pad_end(2, fill: '0')}".to_int()
}

// Whether it's digits, one comma, and then one or two digits, which can't be a group of thousands.
fn has_decimal_comma(number: Str) -> Bool {
  (whole, some(cents)) = number.cut(',') else return false
  not whole.is_empty() and are_digits(whole) and 1 <= cents.size <= 2 and are_digits(cents)
}

fn are_digits(text: Str) -> Bool { text.bytes.all(byte => byte.is_digit()) }

// Whether these are digits, with no commas or one before each group of three.
fn is_grouped(whole: Str) -> Bool {
  groups = whole.split(',').list()
  if not groups.all(group => are_digits(group)) { return false }
  groups.size == 1
    or (1 <= groups[0].size <= 3
      and not groups[0].starts_with("0")
      and groups[1..].all(group => group.size == 3))
}

// Zero is left blank, so that there's nothing to delete before typing.
pub fn write(amount: Amount) -> Text {
  if amount == 0 { return "" }
  "{(amount.units / 100).with_commas()}.{(amount.units % 100).zero_pad(2)}"
}

expect read(" $1,250.5 ", :dollar) == 1_250.50
expect read("€.07", :euro) == 0.07
expect read("12.", :dollar) == 12.00

expect read(
  each("12,50", "1.250", "0,250", "1,2345", "-5", "+5", "1e3", "$", ".", "1.2.3", "ten"),
  :dollar,
) is none

expect read(each("12,50", "€12,5"), :euro) == 12.50
expect read("1250,05", :euro) == 1_250.05
expect read("1,250", :euro) == 1_250.00
expect read(each("1.250,50", "1,250,50", "12,", ",50", "12,5.", "1000000000000,00"), :euro) is none

expect read(each("1000000000000", "99999999999999999999999"), :dollar) is none

test "an amount reads back as it's written" (amount: Amount, currency: Currency) {
  expect read(write(amount), currency) == amount
}

test "any amount in euros can be typed with only digits and a comma" (amount: Amount) {
  typed = "{amount.units / 100},{(amount.units % 100).zero_pad(2)}"
  expect read(typed, :euro) == amount
  if typed.ends_with("0") { expect read(typed[..typed.size - 1], :euro) == amount }
}

test "euros are read as dollars are, but for a comma before the cents, which dollars refuse" {
  for whole in ["", "0", "07", "125", "1250", "1,250", "1.250", "-1", "1 "] {
    for ending in ["", ",", ",5", ",05", ",500", ",5000", ".5", ",5.", ",5,5", ", 5", ",-5"] {
      typed = whole + ending
      if whole is "0" | "07" | "125" | "1250" and ending is ",5" | ",05" {
        expect read(typed, :euro) == read(typed.replace(",", "."), :dollar)
        expect read(typed, :dollar) is none
      } else {
        expect read(typed, :euro) == read(typed, :dollar)
      }
    }
  }
}
