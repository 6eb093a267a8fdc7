// Why a change to an estate, or what was typed in a field, was refused. In each of these, `given`
// is the estate as it stays.
import ../rules/estate { Estate, Flaw }
import ../rules/family
import ../rules/parts
import ../rules/will
import ./names

pub type Reason = not_an_amount | not_a_part | would_leave(Flaw)

// `line` is what the field is for, such as "Savings".
pub fn of_typed(typed: Str, line: Str, reason: Reason, given: Estate) -> Text {
  why = match reason {
    :not_an_amount =>
      "Write an amount such as 1,250.50, from zero to under a trillion {given.currency.name}s."
    :not_a_part => "Write a percentage with up to two decimals, such as 12.5%, or a fraction with "
      + "a denominator up to {parts.most_bottom}, such as 1/3. It can’t be more than the whole."
    :would_leave(flaw) => of_flaw(flaw, given)
  }

  "“{typed}” wasn’t saved for {line}. {why}"
}

pub fn of_flaw(flaw: Flaw, given: Estate) -> Text {
  match flaw {
    // The page gives each new thing an unused id, so a repeated one has no words of its own.
    :past_limits | :repeated_id => "An estate can have up to {estate.most_items} lines and people, "
      + "in {estate.most_generations} generations."
    :too_many_shares => "The remainder can have up to {will.most_shares} shares."
    :over_the_whole => "With that, the parts would come to more than the whole remainder."
    :taker_missing(id) => {
      taker = family.find(given.family, id) else return "That person is no longer in the family."
      "{names.of_person(taker)} has a share of the remainder, so neither they nor their ancestors "
        + "can be removed. First remove that share, or give it to someone else."
    }
  }
}
