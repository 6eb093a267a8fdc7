import ../helpers/samples { ben_and_cora, cora_eli_and_dev }
import ./example { example }

fn remaining_after_each(settled: Settlement) -> List<Int> {
  List.filled_by(settled.steps.size, position => settled.balance_after(position).remaining)
}

test "the example is paid down to nothing, by either method" {
  classes: List<Int> = [240_000_00, 226_000_00, 214_269_50, 187_000_02, 120_000_02]
  expect remaining_after_each(settle(example, 240_000_00, :by_branch))
    == classes + [80_000_01, 40_000_00, 13_333_33, 0, 0]
  expect remaining_after_each(settle(example, 240_000_00, :by_generation))
    == classes + [80_000_01, 20_000_00, 0, 0]
}

test "when nothing is left, the family's steps are skipped" {
  settled = settle(example, 20_000_00, :by_branch)
  expect remaining_after_each(settled) == [20_000_00, 6_000_00, 0, 0, 0, 0]
  expect settled.family_position() == settled.last_position()
}

test "with no living family, the remainder stays in the estate" {
  settled = settle(Estate { ..example, family: [] }, 130_000_00, :by_branch)
  expect settled.unclaimed() == 10_000_02
  expect settled.balance_after(settled.last_position()).remaining == 10_000_02
}

test "a share is paid when it reaches the living, and the rest passes down last" {
  settled = settle(cora_eli_and_dev(), 240_000_00, :by_branch)
  expect remaining_after_each(settled)[4..]
    == [120_000_02, 107_368_44, 79_298_26, 65_263_17, 43_508_78, 21_754_39, 7_251_46, 0, 0]
  expect (settled.remainder_position(), settled.family_position()) == (5, 6)
  expect settled.splits_until(9, 0).size == 2 and settled.splits_until(9, 3).size == 2
}

test "a rest of zero has no steps, and shares are never pooled" (method: Method) {
  expect remaining_after_each(settle(ben_and_cora(), 240_000_00, method))[5..]
    == [120_000_02, 60_000_01, 20_000_00, 0, 0]
}

test "with no remainder, the shares have no step" {
  settled = settle(cora_eli_and_dev(), 20_000_00, :by_branch)
  expect remaining_after_each(settled) == [20_000_00, 6_000_00, 0, 0, 0, 0]
  expect settled.family_position() == settled.last_position()
}
