// Why a change to an estate was refused.
import ../rules/estate { Estate, Flaw }
import ../rules/family
import ../rules/will
import ./names

// `given` is the estate as it stays.
pub fn explain(flaw: Flaw, given: Estate) -> Text {
  match flaw {
    // The page gives each new thing an unused id, so a repeated one has no words of its own.
    :past_limits | :repeated_id => "An estate can have up to {estate.most_items} lines and people, "
      + "in {estate.most_generations} generations."
    :too_many_shares => "The remainder can have up to {will.most_shares} shares."
    :over_the_whole => "With that, the parts would come to more than the whole remainder."
    :taker_missing(id) => {
      taker = family.find(given.family, id) else return "That person is no longer in the family."
      "{names.of_person(taker)} has a share of the remainder, so neither they nor their ancestors "
        + "can be removed. First remove that share, or give it to someone else."
    }
  }
}
