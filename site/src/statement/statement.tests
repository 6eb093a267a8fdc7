import test_tabs { BrowserTab, css, open_blank_tab, open_tab, wait }
import ../helpers/driving {
  add_typed_share, fill, name_field, open_entry, open_estate, open_with_savings,
  open_with_the_club_paid, save_elsewhere, tick_box,
}
import ../helpers/ids
import ../helpers/reading { explanation_of, lines_of, not_in_hand_on_statement }
import ../helpers/samples {
  cora_eli_and_dev, example_with, tomas_and_the_foundation, typed, with_ann, with_ticks,
}
import ../rules/entries { Entry }
import ../rules/estate { Estate }
import ../rules/example { example }
import ../rules/family { Person }
import ../rules/parts { Part }
import ../rules/will { Taker }

with test_tabs

test "the statement lists each heir's share by the chosen method" {
  tab = open_tab("/")
  tab.click("Statement")
  expect lines_of(tab, "Heirs")[1] == "Farah child of Ben | 1/3 | $40,000.01"
  tab.click("by generation")
  expect tab.is_visible("The family, by generation (per capita at each generation)")
  expect lines_of(tab, "Heirs") == [
    "Ada | 1/3 | $40,000.01",
    "Farah child of Ben | 1/6 | $20,000.01",
    "Gus child of Cora | 1/6 | $20,000.00",
    "Hana child of Cora | 1/6 | $20,000.00",
    "Jun child of Ivo | 1/12 | $10,000.00",
    "Kit child of Ivo | 1/12 | $10,000.00",
    "Total | all | $120,000.02",
  ]
}

test "the statement is of the whole estate as entered, whatever the step or the what-if" {
  tab = open_tab("/")
  tab.click("Show me")
  tab.click("Statement")
  expect tab.texts(css(".reconciliation"))
    == ["Paid $240,000.00 + remaining $0.00 = estate $240,000.00"]
  expect lines_of(tab, "Gifts in the will").last() == "Total | $67,000.00 | – | $67,000.00"
  expect lines_of(tab, "Heirs").last() == "Total | all | $120,000.02"
  expect tab.texts(css(".questions li"))[1]
    == "Dividing by generation instead would move $20,000.00 between the heirs. Which method applies?"
}

test "with nobody alive, the statement shows the remainder as remaining, and lists no heirs" {
  tab = open_estate(Estate { ..example, family: [Person { id: ids.ada, is_living: false }] })
  tab.click("Statement")
  expect tab.texts(css(".reconciliation"))
    == ["Paid $119,999.98 + remaining $120,000.02 = estate $240,000.00"]
  expect tab.count(css(".family table")) == 0
  expect tab.texts(css(".family p"))
    == ["Every class is paid, but the family tree has nobody alive to take the last $120,000.02."]
}

test "an estate that can't pay its debts says so" {
  tab = open_entry()
  tab.click("Remove Apartment, net of sale costs")
  fill(tab, "Amount for Savings", "26,615.61")
  tab.click("Statement")

  // There's $13,634.74 for the third class, which is exactly half of what it's due.
  expect lines_of(tab, "Summary") == [
    "Funeral and fees | $14,000.00 | – | $14,000.00",
    "Taxes | $11,730.50 | – | $11,730.50",
    "Other debts | $27,269.48 | $13,634.74 | $13,634.74",
    "Gifts in the will | $67,000.00 | $67,000.00 | $0.00",
    "Family |  |  | $0.00",
    "Whole estate |  |  | $39,365.24",
  ]
  expect lines_of(tab, "Other debts")[1] == "Credit card | $4,112.86 | $2,056.43 | $2,056.43"
  expect tab.count(css(".family table")) == 0
  expect tab.texts(css(".questions li"))[0]
    == "Debts of $13,634.74 go unpaid. What must we do before we pay anyone?"
}

test "a printout has the statement, and none of the controls" {
  tab = open_tab("/")
  tab.click("Statement")
  expect tab.is_visible("Print the statement") and tab.is_visible("Compare")
  tab.set_printing(true)
  expect not tab.is_visible("Print the statement") and not tab.is_visible("Compare")
  expect tab.is_visible("Provisional statement · a made-up example")
}

test "the statement explains each class, each split and the method that it used" {
  tab = open_tab("/")
  tab.click("Statement")
  tab.click("by generation")
  expect tab.is_visible(
    "This class is due $11,730.50, and there’s $226,000.00. It’s paid in full, leaving $214,269.50."
  )
  expect tab.texts(css(".family li")).last()
    == "Ivo has died, so $20,000.00 passes to Ivo’s children. It makes 2 equal shares of "
      + "$10,000.00, for Jun and Kit."
  expect tab.has_text(css("article"), "are pooled for all of their children alike")
}

fn prepared_on(tab: BrowserTab) -> Text { tab.texts(css("article header .muted"))[0].cut('.').0 }

test "a statement that's left open past midnight has the new date" {
  tab = open_tab("/")
  wait(14h + 59m)  // The clock starts at 09:00 on March 1.
  tab.click("Statement")
  expect prepared_on(tab) == "Prepared on March 1, 2027"
  wait(2m)
  expect prepared_on(tab) == "Prepared on March 2, 2027"
}

test "the date changes at the reader's own midnight, day after day" {
  set_time_limit(120s)
  (zone, until_midnight) =
    each(("Pacific/Kiritimati", 1h), ("Asia/Kathmandu", 9h + 15m), ("America/Los_Angeles", 23h))
  tab = open_blank_tab()
  tab.set_time_zone(zone)
  tab.visit("/")
  wait(25s)
  tab.click("Statement")
  wait(until_midnight - 30s)
  for day in 1..=2 {
    expect prepared_on(tab) == "Prepared on March {day}, 2027"
    wait(10s)
    expect prepared_on(tab) == "Prepared on March {day + 1}, 2027"
    wait(24h - 10s)
  }
}

// Ways to come back to a statement on a device that has slept, which stops its timers.
type Return = read_on | show_tab | print_by_menu | print_by_button

type DayInMarch { day: Int }

DayInMarch is Today {
  fn date(self) -> time.Date? { time.Date.parse("2027-03-{@day.zero_pad(2)}") }
}

test "the date is today's on coming back, though no timer ran meanwhile"
    with Today = DayInMarch { day: 1 } {
  set_time_limit(120s)
  tab = open_tab("/")
  tab.click("Statement")
  way = each(Return.all)
  if way == :show_tab { tab.hide() }
  expect prepared_on(tab) == "Prepared on March 1, 2027"
  Today.day = 3
  match way {
    :read_on => wait(1m)
    :show_tab => tab.show()
    :print_by_menu => tab.set_printing(true)
    :print_by_button => tab.click("Print the statement")
  }

  expect prepared_on(tab) == "Prepared on March 3, 2027"
}

test "a gift to someone who has died is questioned, whether or not the names match" {
  general = "Has anyone who is given a gift died? Each gift is counted here as if they were alive."
  named = "A gift to someone who has died (Dev) is treated here like any other. "
    + "Does it lapse, or pass to their family?"
  tab = open_entry()
  fill(tab, name_field(ids.priya), "Dev Okafor")
  expect questions_about_deaths(tab) == [general]
  fill(tab, name_field(ids.priya), "Dev")
  expect questions_about_deaths(tab) == [general, named]
  for name in ["Open Parser Foundation", "Dev", "Library code club"] { tab.click("Remove {name}") }
  expect questions_about_deaths(tab).is_empty()
}

fn questions_about_deaths(tab: BrowserTab) -> List<Text> {
  tab.click("Statement")
  asked = tab.texts(css(".questions li", showing: "died"))
  tab.click("Enter")
  asked
}

const totals_table = "Who gets the remainder"

fn statement_of(given: Estate) -> BrowserTab {
  tab = open_estate(given)
  tab.click("Statement")
  tab
}

fn questions_about_shares(tab: BrowserTab) -> List<Text> {
  tab.texts(css(".questions li", showing: "Does the will say who takes it instead?"))
}

test "each person has one total of the remainder, which leaves out their gift in a class" {
  tab = statement_of(tomas_and_the_foundation())
  expect lines_of(tab, totals_table) == [
    "Tomas | $60,000.01",
    "Open Parser Foundation | $12,000.00",
    "Ada | $16,000.01",
    "Farah child of Ben | $16,000.00",
    "Gus child of Cora | $5,333.34",
    "Hana child of Cora | $5,333.33",
    "Jun child of Ivo | $2,666.67",
    "Kit child of Ivo | $2,666.66",
    "Total | $120,000.02",
  ]
  expect lines_of(tab, "Gifts in the will")[0]
    == "Open Parser Foundation | $40,000.00 | – | $40,000.00"
  expect questions_about_shares(tab).is_empty()
}

test "the statement names a share that fails, and asks about it" {
  tab = statement_of(tomas_and_the_foundation(is_living: false))
  expect lines_of(tab, "Shares of the remainder")[..3] == [
    "Tomas fails, since Tomas has died | 50% | – | $0.00",
    "Open Parser Foundation | 10% | – | $24,000.00",
    "The rest includes a leftover cent | 40% | $96,000.02 | –",
  ]
  expect lines_of(tab, totals_table)[0] == "Open Parser Foundation | $24,000.00"
  expect questions_about_shares(tab)
    == ["Tomas’s share (50%) fails, since Tomas has died. Does the will say who takes it instead?"]
}

test "it gives the figures of each share that passes down and of the rest, and the rules for them" {
  tab = statement_of(cora_eli_and_dev())
  tab.click("by generation")
  expect tab.texts(css(".family h2")) == [
    "Cora’s share, by generation (per capita at each generation)",
    "The rest, by generation (per capita at each generation)",
  ]
  expect tab.texts(css(".family th:nth-child(2)")) == ["Part of Cora’s share", "Part of the rest"]
  expect lines_of(tab, "Heirs of Cora’s share") == [
    "Gus | 1/3 | $14,035.09",
    "Hana | 1/3 | $14,035.09",
    "Jun child of Ivo | 1/6 | $7,017.55",
    "Kit child of Ivo | 1/6 | $7,017.54",
    "Total | all | $42,105.27",
  ]
  expect lines_of(tab, "Heirs of the rest")[1] == "Farah child of Ben | 1/6 | $10,877.20"
  expect lines_of(tab, totals_table)[3] == "Gus child of Cora | $24,912.29"
  expect tab.count(css(".family li")) == 2 + 3
  expect questions_about_shares(tab).size == 1
  expect tab.has_text(css("article"), "It’s never pooled with other money.")

  save_elsewhere(tab, example)
  expect not tab.has_text(css("article"), "It’s never pooled with other money.")
}

test "with nobody alive in the tree, the shares take the rest, and the statement asks about that" {
  tab = statement_of(
    with_ann([(typed("Xia"), :percent(50)), (typed("Yan"), :percent(10))], is_living: false)
  )
  expect lines_of(tab, totals_table) == ["Xia | $83.33", "Yan | $16.67", "Total | $100.00"]
  expect questions_about_shares(tab) == [
    "The rest (40%) fails, since nobody in the family tree is alive. Does the will say who takes it instead?",
  ]
}

test "if the only share fails, the remainder is the family's, or stays in the estate" {
  shares: List<(Taker, Part)> = [(typed("Xia", is_living: false), :percent(100))]
  tab = statement_of(with_ann(shares, is_living: false))
  expect tab.texts(css(".reconciliation")) == ["Paid $0.00 + remaining $100.00 = estate $100.00"]
  expect lines_of(tab, "Summary")[1] == "Left in the estate no living heir |  |  | $100.00"
  expect lines_of(tab, totals_table).is_empty() and questions_about_shares(tab).size == 1

  save_elsewhere(tab, with_ann(shares))
  expect lines_of(tab, totals_table) == ["Ann | $100.00", "Total | $100.00"]
}

const family_heading = "The family, by branch (per stirpes)"

test "a share has its step and its sections only once a cent remains" {
  tab = open_entry()
  add_typed_share(tab, "Tomas", "50%")
  fill(tab, "Amount for Apartment, net of sale costs", "65,999.98")
  expect explanation_of(tab, "Where it all went")
    == "Nothing is owed, and nothing is left for the shares or the family."
  expect tab.count(css(".step-title")) == 6 and tab.texts(css(".basin-name")).last() == "Remainder"
  tab.click("Statement")
  expect tab.is_visible(family_heading) and not tab.has_text(css("article"), totals_table)

  tab.click("Enter")
  fill(tab, "Amount for Apartment, net of sale costs", "65,999.99")
  tab.click("Step through")
  expect tab.count(css(".step-title")) == 7
  tab.click("Statement")
  expect tab.count(css(".family h2")) == 0 and tab.has_text(css("article"), totals_table)
  expect lines_of(tab, totals_table) == ["Tomas | $0.01", "Total | $0.01"]
}

test "the statement notes what's already paid, and gives the rule only while something is ticked" {
  tab = open_with_the_club_paid()
  tab.click("Statement")
  expect lines_of(tab, "Gifts in the will") == [
    "Open Parser Foundation includes a leftover cent | $40,000.00 | $10,666.65 | $29,333.35",
    "Co-maintainer Priya | $20,000.00 | $5,333.33 | $14,666.67",
    "Library code club already paid | $7,000.00 | – | $7,000.00",
    "Total | $67,000.00 | $15,999.98 | $51,000.02",
  ]
  expect tab.has_text(
    css("article"),
    "each other gift shrinks by the same proportion, to about 73.3%",
  )
  expect tab.has_text(css("article > section:last-child"), "already paid is paid in full")

  tab.click("Enter")
  tab.click(tick_box("Library code club"))
  tab.click("Statement")
  expect not tab.has_text(css("article"), "already paid")
}

test "the statement still balances when more was already paid than reaches a class" {
  given = Estate { ..example, assets: [Entry { id: 1, amount: 62_999.98 }] }
  tab = open_estate(with_ticks([ids.priya, ids.code_club], given: given))
  tab.click("Statement")
  expect lines_of(tab, "Gifts in the will") == [
    "Open Parser Foundation | $40,000.00 | $40,000.00 | $0.00",
    "Co-maintainer Priya already paid, but not covered; includes a leftover cent | $20,000.00 | $12,592.59 | $7,407.41",
    "Library code club already paid, but not covered | $7,000.00 | $4,407.41 | $2,592.59",
    "Total | $67,000.00 | $57,000.00 | $10,000.00",
  ]
  expect tab.texts(css(".reconciliation"))
    == ["Paid $62,999.98 + remaining $0.00 = estate $62,999.98"]
  expect tab.texts(css(".questions li"))[0].contains("$27,000.00, which is $17,000.00 more")
}

fn said_of_the_family(tab: BrowserTab) -> List<Text> {
  tab.click("Statement")
  tab.texts(css(".family > *"))
}

test "where it says that the money ran out, it gives all that isn't in hand" {
  ran_out = "The money ran out $76,999.98 short of the debts and gifts"
  not_in_hand = "Of all that the classes are still to receive, $7,000.00 isn’t in hand, because it "
    + "was already paid in a later class."
  tab = open_with_savings("30,250.37", ["Library code club"])
  expect said_of_the_family(tab)
    == [family_heading, "{ran_out}, so the family gets nothing. {not_in_hand}"]

  tab.click("Enter")
  add_typed_share(tab, "Tomas", "50%")
  expect said_of_the_family(tab)
    == [family_heading, "{ran_out}, so nothing is left for the shares or the family. {not_in_hand}"]
}

fn questions_after_ticking(tab: BrowserTab, ticked: [Str]) -> List<Text> {
  tab.click("Enter")
  for name in ticked { tab.click(tick_box(name)) }
  tab.click("Statement")
  tab.texts(css(".questions li"))
}

test "a debt that's already paid isn't said to go unpaid" {
  tab = open_with_savings("13,250.37", [])
  asked = questions_after_ticking(tab, ["Cloud hosting"])
  expect asked[0].contains("$1,407.12 more than reaches “Other debts”")
  expect asked[1] == "Debts of $25,592.86 go unpaid. What must we do before we pay anyone else?"
  expect lines_of(tab, "Other debts").last() == "Total | $27,269.48 | $26,999.98 | $269.50"
  expect not_in_hand_on_statement(tab) == ["", "$1,407.12", "", ""]

  expect questions_after_ticking(tab, ["Hospital", "Credit card"])[1]
    == "The gifts fall $67,000.00 short. Does the will say which to reduce first?"
  expect not tab.has_text(css("article"), "go unpaid")
}

test "a gift that's already paid isn't said to fall short" {
  tab = open_with_savings("41,250.37", [])
  with_one = questions_after_ticking(tab, ["Library code club"])
  expect with_one[0].contains("$5,999.98 more than reaches")
  expect with_one[1] == "The gifts fall $60,000.00 short. Does the will say which to reduce first?"

  with_all = questions_after_ticking(tab, ["Open Parser Foundation", "Co-maintainer Priya"])
  expect with_all[0].contains("$65,999.98 more than reaches") and with_all[1..] == with_one[2..]
}

fn questions_about_namesakes(tab: BrowserTab) -> List<Text> {
  tab.texts(css(".questions li", showing: "same person"))
}

test "a typed taker who's paid, and has a dead person's name, is questioned" {
  name = each("Cora", "CORA")
  tab = statement_of(example_with([(typed(name), :percent(50))]))
  expect lines_of(tab, totals_table)[0] == "{name} | $60,000.01"
  expect questions_about_namesakes(tab) == [
    "Is {name}, who is paid a share, the same person as the Cora in the family tree who has died? "
      + "{name} is counted here as alive.",
  ]

  others: List<(Taker, Part)> = [
    (typed("Cora Okafor"), :percent(50)),
    (typed("Ada"), :percent(50)),
    (typed(name), :percent(0)),
    (typed(name, is_living: false), :percent(50)),
    (:picked(ids.cora), :percent(50)),
  ]
  for share in others {
    save_elsewhere(tab, example_with([share]))
    expect questions_about_namesakes(tab).is_empty()
  }
}
