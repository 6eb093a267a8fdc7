// The ids of the example's lines, classes and people, so that a test can say `ids.cora`.
import ../rules/example { example }
import ../rules/family

pub const apartment = of_line("Apartment, net of sale costs")
pub const savings = of_line("Savings")

pub const funeral_home = of_line("Funeral home")
pub const legal_fees = of_line("Probate and legal fees")
pub const income_tax = of_line("Final income tax")
pub const hospital = of_line("Hospital")
pub const credit_card = of_line("Credit card")
pub const hosting = of_line("Cloud hosting")
pub const foundation = of_line("Open Parser Foundation")
pub const priya = of_line("Co-maintainer Priya")
pub const code_club = of_line("Library code club")

pub const funeral_and_fees = of_class("Funeral and fees")
pub const taxes = of_class("Taxes")
pub const other_debts = of_class("Other debts")
pub const gifts = of_class("Gifts in the will")

// Ada is alive, and Eli is her child. Ben, Cora and Dev have died, and Dev had no children. Ivo is
// Cora's child, and has died too, leaving Jun and Kit.
pub const ada = of_person("Ada")
pub const eli = of_person("Eli")
pub const ben = of_person("Ben")
pub const cora = of_person("Cora")
pub const ivo = of_person("Ivo")
pub const jun = of_person("Jun")
pub const kit = of_person("Kit")
pub const dev = of_person("Dev")

fn of_line(name: Str) -> Int {
  lines = example.assets + example.classes.flat_map(class => class.entries)
  lines.first_where(it => it.name == name)?.id else panic("the example has no such line")
}

fn of_class(name: Str) -> Int {
  example.classes.first_where(it => it.name == name)?.id else panic("the example has no such class")
}

fn of_person(name: Str) -> Int {
  people = family.everyone(example.family)
  people.first_where(it => it.name == name)?.id else panic("the example has no such person")
}
