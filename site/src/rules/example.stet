// The made-up estate that the page opens with, and the blank one that people start their own from.
import ./entries { Amount, Class, Entry }
import ./estate { Estate }
import ./family { Person }

pub const example = Estate {
  name: "Marian Okafor",
  assets: [
    entry(1, "Apartment, net of sale costs", 186_000.00),
    entry(2, "Savings", 41_250.37),
    entry(3, "Sponsorship balance", 8_914.20),
    entry(4, "Domains and build servers", 3_835.43),
  ],
  classes: [
    Class {
      id: 5,
      name: "Funeral and fees",
      kind: :debts,
      entries: [entry(6, "Funeral home", 8_400.00), entry(7, "Probate and legal fees", 5_600.00)],
    },
    Class {
      id: 8,
      name: "Taxes",
      kind: :debts,
      entries: [entry(9, "Final income tax", 11_730.50)],
    },
    Class {
      id: 10,
      name: "Other debts",
      kind: :debts,
      entries: [
        entry(11, "Hospital", 21_480.00),
        entry(12, "Credit card", 4_112.86),
        entry(13, "Cloud hosting", 1_676.62),
      ],
    },
    Class {
      id: 14,
      name: "Gifts in the will",
      kind: :gifts,
      entries: [
        entry(15, "Open Parser Foundation", 40_000.00),
        entry(16, "Co-maintainer Priya", 20_000.00),
        entry(17, "Library code club", 7_000.00),
      ],
    },
  ],
  family: [
    living(18, "Ada", [living(19, "Eli")]),
    dead(20, "Ben", [living(21, "Farah")]),
    dead(22, "Cora", [
      living(23, "Gus"),
      living(24, "Hana"),
      dead(25, "Ivo", [living(26, "Jun"), living(27, "Kit")]),
    ]),
    dead(28, "Dev"),
  ],
}

pub const blank = Estate {
  assets: [Entry { id: 1 }],
  classes: [
    Class { id: 2, name: "Funeral and fees", kind: :debts },
    Class { id: 3, name: "Taxes", kind: :debts },
    Class { id: 4, name: "Other debts", kind: :debts },
    Class { id: 5, name: "Gifts in the will", kind: :gifts },
  ],
  family: [],
}

// These two reach the page without being read or edited, which is where the others are checked.
expect example.is_well_formed() and blank.is_well_formed()

fn entry(id: Int, name: Str, amount: Amount) -> Entry { Entry { id, name, amount } }

fn living(id: Int, name: Str, children: List<Person> = []) -> Person {
  Person { id, name, children }
}

fn dead(id: Int, name: Str, children: List<Person> = []) -> Person {
  Person { id, name, is_living: false, children }
}
