// What goes in a file for the other executors, which is all that the statement's figures depend on.
import format { Flat }
import json { Json }
import ./descent { Method }
import ./estate { Estate }
import ./family
import ./will

// The oldest files have no method.
data EstateFile { estate: Flat<Estate>, method: Method = :by_branch }
EstateFile is Json { is_saved = true }

pub fn read(text: Str) -> (Estate, Method)? {
  claim if result is some((accepted, _)) { family.has_distinct_ids(accepted.family) }
  claim if result is some((accepted, _)) { will.are_sound(accepted.shares, accepted.family) }

  found = try json.try_decode<EstateFile>(text)
  if found.estate.value.is_well_formed() { (found.estate.value, found.method) } else { none }
}

pub fn write(given: Estate, method: Method) -> Text {
  json.encode_deep(EstateFile { estate: Flat(given), method }) catch _ {
    panic("a well-formed estate has few generations")
  }
}
