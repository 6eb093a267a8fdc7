// The estate that the page is working on.
import ../rules/entries
import ../rules/example { example }

pub live estate = example
pub live total = entries.total(@estate.assets)

pub fn money(cents: Int) -> Text { @estate.currency.format(cents) }
