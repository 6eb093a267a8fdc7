// Which amounts and parts the fields refuse, and how long the warning lasts.
import test_tabs { css, wait }
import ../helpers/driving { add_typed_share, fill, leave_for, open_entry, open_estate }
import ../helpers/reading { assets_total, lines_of, refusals_shown }
import ../helpers/samples { tomas_and_the_foundation }
import ../rules/estate { Currency }

with test_tabs

test "what isn't an amount is refused with a reason, and the old amount stays" {
  tab = open_entry()
  fill(tab, "Amount for Savings", "12,50")
  expect tab.has_text(css(".toast"), "“12,50” wasn’t saved for Savings.")
  expect tab.value("Amount for Savings") == "41,250.37"
  fill(tab, "Amount for Savings", "")
  expect tab.count(css(".toast")) == 1
  expect assets_total(tab) == "$198,749.63"
}

test "euros aren't counted as dollars" {
  tab = open_entry()
  fill(tab, "Amount for Savings", "€5,000")
  expect assets_total(tab) == "$240,000.00"
  expect tab.has_text(css(".toast"), "“€5,000” wasn’t saved for Savings.")
}

test "an amount with a symbol is accepted only if that's the estate's own" {
  (own, typed) = (each(Currency.all), each(Currency.all))
  tab = open_entry()
  tab.type("Currency", own.label)
  fill(tab, "Amount for Savings", typed.format(5_000_00))
  expect tab.value("Amount for Savings") == (if typed == own { "5,000.00" } else { "41,250.37" })
  expect tab.count(css(".toast")) == (if typed == own { 0 } else { 1 })
}

test "in euros, cents can be typed after a comma, and are shown after a point" {
  tab = open_entry()
  fill(tab, "Amount for Savings", "12,50")
  expect tab.value("Amount for Savings") == "41,250.37"
  tab.type("Currency", Currency.euro.label)
  fill(tab, "Amount for Savings", "1250,05")
  expect tab.value("Amount for Savings") == "1,250.05"
}

test "a part that's refused stays as it was, and the page says why" {
  set_time_limit(120s)
  tab = open_entry()
  add_typed_share(tab, "Tomas", "2/3")
  add_typed_share(tab, "Una", "33.33")
  expect tab.value("Part of share 2") == "33.33%"
  fill(tab, "Part of share 2", "1/3")
  if each(false, true) { tab.click("Taker 1 has died") }
  expect tab.count(css(".toast")) == 0
  for typed in ["33.34", "1/2", "1/0", "1/21", "-5", "12.345", "half", "12,5"] {
    fill(tab, "Part of share 2", typed)
    reason = if typed is "33.34" | "1/2" {
      "the parts would come to more than the whole remainder"
    } else {
      "“{typed}” wasn’t saved for Una’s share. Write a percentage"
    }

    expect tab.has_text(css(".toasts"), reason)
    expect tab.value("Part of share 2") == "1/3"
    tab.reload()
    tab.click("Enter")
  }

  tab.type("Currency", "Euros (€)")
  fill(tab, "Part of share 2", "12,5")
  expect tab.value("Part of share 2") == "12.5%"
}

test "a refused amount doesn't make the next click miss, and is reported on the next screen" {
  tab = open_entry()
  tab.type("Amount for Savings", "lots")
  tab.click("Remove Sponsorship balance")
  tab.type("Amount for Hospital", "-1")
  tab.click("Statement")
  expect tab.has_text(css(".toasts"), "“-1” wasn’t saved for Hospital.")
  expect lines_of(tab, "Assets").last() == "Total | $231,085.80"
}

test "a refusal that's been read goes by itself or when it's dismissed, and doesn't come back" {
  tab = open_entry()
  fill(tab, "Amount for Savings", "lots")
  expect refusals_shown(tab).size == 1
  if each(false, true) { wait(13s) } else { tab.click("Dismiss") }
  expect refusals_shown(tab).is_empty()
  leave_for(tab, 1s)
  expect refusals_shown(tab).is_empty()
}

test "an amount that's refused as the tab is left, or just before, is still reported on return" {
  tab = open_entry()
  tab.click("Add a debt to Other debts")
  fill(tab, css("input:focus"), "Mortgage")
  tab.type("Amount for Mortgage", "52,300.00 USD")
  leave_for(tab, 10m)
  expect refusals_shown(tab) == ["“52,300.00 USD” wasn’t saved for Mortgage"]
  tab.click("Dismiss")
  fill(tab, "Amount for Mortgage", "52,300.00")
  expect tab.texts(css(".order .last > :last-child")) == ["$67,700.02"]

  fill(tab, "Amount for Savings", "52 300.00")
  leave_for(tab, 10m)
  expect refusals_shown(tab) == ["“52 300.00” wasn’t saved for Savings"]
  expect tab.value("Amount for Savings") == "41,250.37"

  tab.type("Amount for Savings", "52,300.00")
  leave_for(tab, 10m)
  expect refusals_shown(tab) == ["“52 300.00” wasn’t saved for Savings"]
  expect assets_total(tab) == "$251,049.63"
}

test "a part that's refused as the tab is left is quoted on return, with its share and the reason" {
  (typed, reason) = each(("33 1/3%", "Write a percentage"), ("50", "more than the whole remainder"))
  tab = open_entry()
  add_typed_share(tab, "Tomas", "60")
  add_typed_share(tab, "Una", "")
  tab.type("Part of share 2", typed)
  leave_for(tab, 1m)
  expect refusals_shown(tab) == ["“{typed}” wasn’t saved for Una’s share"]
  expect tab.has_text(css(".toast"), reason) and tab.value("Part of share 2") == ""
}

test "a warning lasts 12 seconds or until OK, but once the tab is left it lasts until a reload" {
  warning: List<Text> = ["“50” wasn’t saved for Unnamed person’s share"]
  tab = open_entry()
  for _ in 0..2 { tab.click("Add a share") }
  fill(tab, "Part of share 1", "60%")
  fill(tab, "Part of share 2", "50")
  wait(11s)
  expect refusals_shown(tab) == warning
  wait(2s)
  expect refusals_shown(tab).is_empty()

  fill(tab, "Part of share 2", "50")
  tab.click("OK")
  expect refusals_shown(tab).is_empty()
  leave_for(tab, 1m)
  expect refusals_shown(tab).is_empty()

  fill(tab, "Part of share 2", "50")
  leave_for(tab, 1m)
  fill(tab, "Part of share 2", "40")
  wait(1m)
  expect tab.value("Part of share 2") == "40%" and refusals_shown(tab) == warning
  tab.reload()
  expect refusals_shown(tab).is_empty()
}

test "a warning says what to write instead, or why there's no room" {
  tab = open_estate(tomas_and_the_foundation())
  tab.click("Enter")
  tab.type("Currency", Currency.euro.label)
  fill(tab, "Amount for Savings", "lots")
  for typed in ["half", "2/3"] { fill(tab, "Part of share 2", typed) }
  for warning in [
    "“lots” wasn’t saved for Savings. Write an amount such as 1,250.50, from zero to under a "
      + "trillion euros.",
    "“half” wasn’t saved for Open Parser Foundation’s share. Write a percentage with up to two "
      + "decimals, such as 12.5%, or a fraction with a denominator up to 20, such as 1/3. It can’t "
      + "be more than the whole.",
    "“2/3” wasn’t saved for Open Parser Foundation’s share. With that, the parts would come to "
      + "more than the whole remainder.",
  ] {
    expect tab.is_visible(warning)
  }
}

// What happens between typing in a field and leaving the tab.
type Meanwhile = nothing | enter | enter_and_pause | another_screen | a_short_absence

// A field of each kind that can refuse its text, for each reason, with the name of its line.
const refusable: List<(Text, Text, Text)> = [
  ("Amount for Savings", "lots", "Savings"),
  ("Amount for Hospital", "€5", "Hospital"),
  ("Amount for Library code club", "1000000000000", "Library code club"),
  ("Part of share 1", "half", "Tomas’s share"),
  ("Part of share 2", "2/3", "Open Parser Foundation’s share"),
]

test "whenever the tab is left, each text that was refused is there to read on return" {
  set_time_limit(120s)
  meanwhile = each(Meanwhile.all)
  tab = open_estate(tomas_and_the_foundation())
  var expected = List<Text>()
  for (field, typed, line) in refusable {
    tab.click("Enter")
    tab.type(field, typed)
    match meanwhile {
      :nothing => {}
      :enter => tab.press("enter")
      :enter_and_pause => {
        tab.press("enter")
        wait(11s)
      }
      :another_screen => tab.click("Statement")
      :a_short_absence => leave_for(tab, 2s)
    }

    leave_for(tab, 1h)
    wait(5s)
    expected.push("“{typed}” wasn’t saved for {line}")
    expect refusals_shown(tab).sorted() == expected.sorted()
  }
}
