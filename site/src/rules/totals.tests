import random
import ../helpers/ids
import ../helpers/samples {
  ben_and_cora, cora_eli_and_dev, example_with, fraction, shares_of, typed,
}
import ./descent { Method }
import ./parts { Hundredths, Part }
import ./settlement
import ./will { Taker }

// Lists each total as "name cents".
fn paid(given: Estate, method: Method, total: u32 = 240_000_00) -> List<Text> {
  lines = of_those_paid(given, settlement.settle(given, total, method).portions)
  lines.map(line => "{line.person.name} {line.cents}")
}

test "a person's total is of every share that reaches them, and of the rest" {
  given = cora_eli_and_dev()
  expect paid(given, :by_branch) == [
    "Ada 2175439", "Eli 1263158", "Farah 2175439", "Gus 2128656", "Hana 2128655", "Jun 1064328",
    "Kit 1064327",
  ]
  expect paid(given, :by_generation) == [
    "Ada 2175439", "Eli 1263158", "Farah 1087720", "Gus 2491229", "Hana 2491228", "Jun 1245615",
    "Kit 1245613",
  ]
}

test "someone who's paid nothing has no line" (method: Method) {
  expect paid(ben_and_cora(), method)
    == ["Farah 6000001", "Gus 2000001", "Hana 2000000", "Jun 1000000", "Kit 1000000"]
}

test "typed takers come first and are never matched by name, but a picked one has one line" {
  quarter = Part.percent(25)
  given = example_with([
    (:picked(ids.ada), quarter),
    (typed("Ada"), quarter),
    (:picked(ids.ada), quarter),
    (typed("Ada"), quarter),
  ])
  expect paid(given, :by_branch, total: 120_000_98) == ["Ada 25", "Ada 25", "Ada 50"]
}

// Up to four generations, in which most have died.
fn random_family(edit rng: random.Rng, edit last_id: Int, depth: Int) -> List<Person> {
  var people = List<Person>()
  for _ in 0..rng.below(5 - depth) {
    last_id += 1
    (id, is_living) = (copy last_id, rng.below(5) < depth + 1)
    people.push(Person {
      id,
      is_living,
      children: random_family(edit rng, edit last_id, depth + 1),
    })
  }

  people
}

// The parts are often zero or equal, and often come to the whole.
fn random_estate(seed: u64) -> Estate {
  var rng = random.new(seed), last_id = 0, given = List<(Taker, Part)>()
  people = random_family(edit rng, edit last_id, 0)
  for _ in 0..rng.below(21) {
    taker = if last_id > 0 and rng.below(3) > 0 {
      Taker.picked(1 + rng.below(last_id))
    } else {
      typed("", is_living: rng.below(2) == 0)
    }

    part = match rng.below(3) {
      0 => fraction(1, 1 + rng.below(20))
      1 => Part.percent(Hundredths.units(rng.below(5) * 25_00))
      else => Part.percent(Hundredths.units(rng.below(20_00)))
    }

    if given.sum(it => model_weight(it.1)) + model_weight(part) <= model_whole {
      given.push((taker, part))
    }
  }

  Estate { assets: [], classes: [], family: people, shares: shares_of(given) }
}

// The model below is written from the rules' words, and calls none of the code that it checks.
const model_whole = 10_000 * 16 * 9 * 5 * 7 * 11 * 13 * 17 * 19

fn model_weight(part: Part) -> Int {
  match part {
    :percent(percentage) => model_whole * percentage.units / 10_000
    :fraction(ratio) => model_whole * ratio.top / ratio.bottom
  }
}

fn flattened(people: [Person]) -> List<Person> {
  people.flat_map(it => [it] + flattened(it.children))
}

fn has_anyone(people: [Person]) -> Bool { flattened(people).any(it => it.is_living) }

fn model_pass_down(cents: Int, people: [Person], method: Method, edit got: Map<Int, Int>) {
  takers = people.filter(it => has_anyone([it]))
  var pool = 0, next = List<Person>()
  for i, taker in takers {
    share = (cents + takers.size - 1 - i) / takers.size
    if taker.is_living {
      got.get_or_insert(taker.id, 0) += share
    } else if method == :by_branch {
      model_pass_down(share, taker.children, method, edit got)
    } else {
      pool += share
      next += taker.children
    }
  }

  if not next.is_empty() { model_pass_down(pool, next, method, edit got) }
}

// Returns the id and the total of each person who's paid.
fn model_totals(given: Estate, remainder: Int, method: Method) -> List<(Int, Int)> {
  // Each share is for a family of one, and the rest is for the whole tree.
  var branches = given.shares.map(share => match share.taker {
    :typed(taker) => List.filled(1, Person { id: share.id, is_living: taker.is_living })
    :picked(id) => flattened(given.family).filter(it => it.id == id)
  })

  var weights = given.shares.map(share => model_weight(share.part))
  branches.push(given.family)
  weights.push(model_whole - weights.sum())
  for i, branch in branches {
    if not has_anyone(branch) { weights[i] = 0 }
  }

  if weights.sum() == 0 { weights[given.shares.size] = 1 }

  (exact, whole) = (weights.map(it => i128(it) * i128(remainder)), i128(weights.sum()))
  var cents = exact.map(it => Int(it / whole)), got = Map<Int, Int>()
  order = List.filled_by(cents.size, i => i).sorted_by(i => -(exact[i] % whole))
  for i in order[..remainder - cents.sum()] { cents[i] += 1 }
  for i, branch in branches { model_pass_down(cents[i], branch, method, edit got) }

  ids = given.shares.map(it => it.id) + flattened(given.family).map(it => it.id)
  ids.map(id => (id, got.get(id) else 0)).filter(it => it.1 > 0)
}

test "the totals, and what the steps pay, match a plain model" (
  seed: u64,
  remainder: u32,
  method: Method,
) {
  set_time_limit(120s)
  given = random_estate(seed)
  expect given.is_well_formed()
  settled = settlement.settle(given, remainder, method)
  expected = model_totals(given, remainder, method)
  expect of_those_paid(given, settled.portions).map(it => (it.person.id, it.cents)) == expected
  expect settled.balance_after(settled.last_position()).paid == expected.sum(it => it.1)
}
