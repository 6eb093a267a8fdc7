// The verdict on a remainder that has no shares.
fn verdict_on(remainder: u32, people: [Person]) -> Text {
  apportioned = apportionment.apportion(remainder, [], people)
  verdict(contrasts.of_heirs(remainder, people), apportioned, :dollar)
}

test "the verdict tells a real difference from one of leftover cents" {
  a = Person { id: 1, is_living: false, children: [Person { id: 2 }, Person { id: 3 }] }
  b = Person { id: 4, is_living: false, children: [Person { id: 5 }, Person { id: 6 }] }
  expect verdict_on(400, [a, b]) == "For this family, the two methods agree to the cent."
  expect verdict_on(402, [a, b])
    == "For this family, the two methods differ only in who gets the leftover cents."
  expect verdict_on(0, [a, b])
    == "Nothing is left for the family, so the method changes no payment."
}

fn dead_parent(id: Int, children: [Str]) -> Person {
  Person {
    id,
    is_living: false,
    children: List.filled_by(children.size, i => Person { id: id + 1 + i, name: children[i] }),
  }
}

// Bea and Bob have a sixth by either method, but Bob gains a cent in one order, and Bea loses one
// in the other.
test "the verdict doesn't name someone whose only difference is a leftover cent" {
  (a, b, c) = (
    dead_parent(10, ["Al"]),
    dead_parent(20, ["Bea", "Bob"]),
    dead_parent(30, ["Cal", "Cat", "Cy"]),
  )
  named =
    "Dividing by branch gives more to Al. Dividing by generation gives more to Cal, Cat and Cy."
  expect verdict_on(604, [a, b, c]) == "The choice moves $1.01 of the family’s $6.04. {named}"
  expect verdict_on(603, [a, c, b]) == "The choice moves $1.01 of the family’s $6.03. {named}"
}
