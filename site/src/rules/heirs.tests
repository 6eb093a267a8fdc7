fn numbered(people: [Person], edit next_id: Int) -> List<Person> {
  var renumbered = List<Person>()
  for person in people {
    next_id += 1
    id = next_id
    renumbered.push(Person { ..person, id, children: numbered(person.children, edit next_id) })
  }

  renumbered
}

test "each column of a comparison has the same heirs, and the whole remainder" (
  remainder: u32,
  given: List<Person>,
) {
  var next_id = 0
  people = numbered(given, edit next_id)
  compared = compare(remainder, people)
  expected = if people.any(person => person.has_living_member()) { Int(remainder) } else { 0 }
  expect compared.all(it => it.by_branch.heir == it.by_generation.heir)
  expect compared.sum(it => it.by_branch.cents) == expected
  expect compared.sum(it => it.by_generation.cents) == expected
}
