fn reread(typed: Str, currency: Currency = :dollar) -> Text? { show(try read(typed, currency)) }

expect reread(each("12.5", "12.5%", " 12.50 % ")) == "12.5%"
expect reread(each("12,5", "12,5%", "12.5"), currency: :euro) == "12.5%"
expect reread(each("", " ", "0")) == "0%"
expect reread("100") == "100%"
expect reread("0.05") == "0.05%"
expect reread(" 2 / 4 ") == "2/4"
expect reread("20/20") == "20/20"
expect reread("0/5") == "0/5"

test "what isn't a part is refused" (currency: Currency) {
  for typed in [
    "1/0", "0/0", "1/21", "-5", "12.345", "half", "+5", "%", "5%%", "$5", "€5", "1e1", "100.01",
    "3/2", "-1/2", "1/-2", "1/", "/2", "1/2%", "1.5/3", "1/2/3", "33 1/3", "1,250", "0,050", ",5",
    "99999999999999999999999", "99999999999999999999999/2",
  ] {
    expect read(typed, currency) is none
  }
}

expect read("12,5", :dollar) is none

test "every part reads back as it's written" {
  currency = each(Currency.all)
  var all = List.filled_by(10_001, units => Part.percent(Hundredths.units(units)))
  for bottom in 1..=20 {
    for top in 0..=bottom { all.push(:fraction(Ratio { top, bottom })) }
  }

  for part in all { expect read(write(part), currency) == part }
}
