// All that the executors enter about an estate.
import json { Json }
import ./entries { Class, Entry }
import ./family { Person }

pub table Currency | symbol: Str | label: Str {
  dollar           | "$"         | "Dollars ($)"
  euro             | "€"         | "Euros (€)"
}

pub fn Currency.format(self, cents: Int) -> Text {
  sign = if cents < 0 { "−" } else { "" }
  "{sign}{@symbol}{(cents.abs() / 100).with_commas()}.{(cents.abs() % 100).zero_pad(2)}"
}

expect Currency.dollar.format(123_456_705) == "$1,234,567.05"
expect Currency.euro.format(-5) == "−€0.05"

// `classes` is in the order of payment.
pub data Estate {
  name: Text = "",
  currency: Currency = :dollar,
  assets: List<Entry>,
  classes: List<Class>,
  family: List<Person>,
}

pub Estate is Json
