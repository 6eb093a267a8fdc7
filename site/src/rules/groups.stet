// Debts or gifts that shrink together if the money runs short. All amounts here are in cents.
import ./rounding

// What the ticked lines of a class received, or the unticked ones. Its lists have an amount for
// each line of the class, which is zero for those that aren't in the group.
pub type Group {
  pub readonly available: Int,
  pub readonly due: List<Int>,
  pub readonly payments: List<Int>,
}
  claim @available >= 0
  // A group is paid in full if the money allows, and otherwise shares all of it in proportion.
  claim if @due.sum() <= @available {
    @payments == @due
  } else {
    rounding.is_in_proportion(@available, @due, @payments)
  }
  claim @payments.size == @due.size
  claim every i, payment in @payments { 0 <= payment <= @due[i] }

pub fn pay(due: [Int], available: Int) -> Group {
  proved require available >= 0 and due.all(cents => cents >= 0)
  claim result.due == due and result.available == available

  if due.sum() <= available { return Group { available, due, payments: due } }
  Group { available, due, payments: rounding.split_in_proportion(available, due) }
}

pub fn Group.asked(self) -> Int { @due.sum() }

pub fn Group.paid(self) -> Int { @payments.sum() }

pub fn Group.shortfall(self) -> Int {
  claim result == max(@due.sum() - @available, 0)

  @asked() - @paid()
}

// Whether the line at `index` got one of the leftover cents of a group that was reduced.
pub fn Group.has_leftover_cent(self, index: Size) -> Bool {
  require index < @due.size
  spec whole = @due.sum()

  // It's true of just those who got a cent more than their proportion rounded down.
  claim if whole <= @available {
    not result
  } else {
    @payments[index] == @available * @due[index] / whole + (if result { 1 } else { 0 })
  }

  proof rounding.is_rounded_up_or_down(@available, @due, @payments, index)
  rounding.is_rounded_up(@due, @payments, index)
}
