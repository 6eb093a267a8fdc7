// What each share last had as a typed taker, so that looking through the choices loses nothing.
// It only watches the estate, and none of it is saved.
import ../rules/will { Taker, TypedTaker }
import ./saved { Kept }

// By the estate's origin and the share's id, so that no share gets another estate's taker.
var last_typed = Map<(Int, Int), TypedTaker>()

task watch_the_estate {
  restart on saved.latest

  remember(saved.latest)
}

fn remember(kept: Kept) {
  for share in kept.estate.shares {
    if share.taker is :typed(typed) { @last_typed[(kept.origin, share.id)] = typed }
  }
}

// The taker that a share gets when someone is picked for it, or when it goes back to "Typed name".
pub fn taker_for(share: Int, picked: Int?) -> Taker {
  // This may be news from another tab, which the pick would replace before the task has seen it.
  kept = saved.newest()
  remember(kept)

  if picked is some(person) { return :picked(person) }
  :typed(@last_typed.get((kept.origin, share)) else TypedTaker {})
}

// It's drawn, so that it isn't that of a removed share, whose typed taker some tab may remember.
pub fn new_share_id() -> Int { saved.newest().estate.unused_id(from: saved.draw_number()) }
