import random

fn living(name: Str, children: List<Person> = []) -> Person { Person { id: 0, name, children } }

fn dead(name: Str, children: List<Person> = []) -> Person {
  Person { id: 0, name, is_living: false, children }
}

// Lists each living heir as "name cents part".
fn heirs(amount: u32, people: [Person], method: Method) -> List<Text> {
  divide(amount, people, method).flat_map(step => {
    paid = step.allotments.filter(it => it.person.is_living)
    paid.map(it => "{it.person.name} {it.cents} {step.part_each().text()}")
  })
}

test "by branch cousins can differ, and by generation they're equal" {
  people = [living("A"), dead("B", [living("B1")]), dead("C", [living("C1"), living("C2")])]
  expect heirs(1800, people, :by_branch) == ["A 600 1/3", "B1 600 1/3", "C1 300 1/6", "C2 300 1/6"]
  expect heirs(1800, people, :by_generation)
    == ["A 600 1/3", "B1 400 2/9", "C1 400 2/9", "C2 400 2/9"]
}

test "by branch, the first split is among the children even if they have all died" {
  people = [dead("A", [living("A1")]), dead("B", [living("B1"), living("B2")])]
  expect heirs(1200, people, :by_branch) == ["A1 600 1/2", "B1 300 1/4", "B2 300 1/4"]
  expect heirs(1200, people, :by_generation) == ["A1 400 1/3", "B1 400 1/3", "B2 400 1/3"]
}

test "a branch with no living member takes no share" (method: Method) {
  people = [dead("A", [dead("A1")]), living("B"), dead("C"), living("D")]
  expect heirs(101, people, method) == ["B 51 1/2", "D 50 1/2"]
  expect divide(101, people, method)[0].passed_over().map(person => person.name) == ["A", "C"]
}

test "a living parent's children take nothing" (method: Method) {
  expect heirs(100, [living("A", [living("A1")])], method) == ["A 100 all"]
}

test "a share passes through several generations who have died" (method: Method) {
  people = [dead("A", [dead("A1", [living("A2")])]), living("B")]
  expect heirs(101, people, method) == ["B 50 1/2", "A2 51 1/2"]
}

test "with nobody alive, nothing is divided" (method: Method) {
  expect divide(100, [], method).is_empty()
  expect divide(100, [dead("A", [dead("A1")])], method).is_empty()
}

// The model below works from a flat list, in which each person names an earlier one as parent.
data Relative { parent: Int?, is_living: Bool }

fn relatives_from(choices: [(u8, u8)]) -> List<Relative> {
  List.filled_by(min(choices.size, 14), i => {
    pick = Int(choices[i].0) % (i + 2)
    Relative { parent: if pick < i { pick } else { none }, is_living: choices[i].1 % 2 == 1 }
  })
}

fn children_in(relatives: [Relative], parent: Int?) -> List<Int> {
  List.filled_by(relatives.size, i => Int(i)).filter(i => relatives[i].parent == parent)
}

fn tree_of(relatives: [Relative], parent: Int?) -> List<Person> {
  children_in(relatives, parent).map(id => {
    Person { id, is_living: relatives[id].is_living, children: tree_of(relatives, id) }
  })
}

fn ancestors(relatives: [Relative], id: Int) -> List<Int> {
  parent = relatives[id].parent else return []
  ancestors(relatives, parent) + [parent]
}

// Each heir's line, from the first generation down to the heir.
fn heirs_lines(relatives: [Relative]) -> List<List<Int>> {
  lines = List.filled_by(relatives.size, id => ancestors(relatives, id) + [Int(id)])
  lines.filter(line => line.find_where(id => relatives[id].is_living) == line.size - 1)
}

fn distinct_at(lines: [List<Int>], depth: Int) -> Int {
  Set.of(lines.filter_map(line => line.get(depth))).size
}

fn model_part(lines: [List<Int>], line: [Int], method: Method) -> F64 {
  var part = 1.0
  for depth in 0..line.size {
    rivals = lines.filter(other => other.size > depth and other[..depth] == line[..depth])
    part /= F64(distinct_at(if method == :by_branch { rivals } else { lines }, depth))
    if method == :by_generation and depth < line.size - 1 {
      part *= F64(distinct_at(lines.filter(other => other.size > depth + 1), depth))
    }
  }

  part
}

fn expect_the_model(amount: Int, relatives: [Relative], method: Method) {
  lines = heirs_lines(relatives)
  var paid = List<Int>()
  for step in divide(amount, tree_of(relatives, none), method) {
    for allotment in step.allotments.filter(it => it.person.is_living) {
      line = lines.first_where(it => it.last() == allotment.person.id) else panic("not an heir")
      part = model_part(lines, line, method)

      // The error is relative, since a part can be far smaller than any fixed allowance.
      expect (F64(step.part_each().top) / F64(step.part_each().bottom) - part).abs() < part * 1e-12

      // A pool can carry the rounding of one generation into the next.
      cents_allowed = if method == :by_branch { 1 } else { line.size }
      expect (F64(allotment.cents) - F64(amount) * part).abs() < F64(cents_allowed)
      paid.push(allotment.person.id)
    }
  }

  expect paid.sorted() == lines.filter_map(line => line.last())
}

test "both methods match a model that follows each heir's line" (
  amount: u32,
  choices: List<(u8, u8)>,
  method: Method,
) {
  expect_the_model(amount, relatives_from(choices), method)
}

// Eight generations of up to 62 people. Anyone may have died, and a child's parent is nearly
// always one who has, so that the money goes all the way down.
fn wide_and_deep(seed: u64) -> List<Relative> {
  var rng = random.new(seed), relatives = List<Relative>(), parents: List<Int?> = [none]
  for _ in 0..8 {
    (size, most_dead) = (1 + rng.below(62), 1 + rng.below(12))
    var next_parents = List<Int?>()
    for place in 0..size {
      is_living = place > 0 and rng.below(size) >= most_dead
      if not is_living or rng.below(62) == 0 { next_parents.push(relatives.size) }
      relatives.push(Relative {
        parent: parents[if place == 0 { 0 } else { rng.below(parents.size) }],
        is_living,
      })
    }

    parents = next_parents
  }

  relatives
}

test "they match it for families that are both wide and deep" (
  amount: u32,
  seed: u64,
  method: Method,
) {
  set_time_limit(120s)
  expect_the_model(amount, wide_and_deep(seed), method)
}
