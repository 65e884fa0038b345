// The tricks that the designer has ticked as known to the player.
import json { Json }
import storage
import ../trick_set { TrickSet }
import ../tricks { Trick }

data Ticks { known: List<Trick> = [] }
Ticks is Json

live saved = storage.slot("player", Ticks {})

pub live ticked = TrickSet.of(@saved.value.known)
pub live is_damaged = @saved.is_unreadable

pub fn set_known(trick: Trick, is_known: Bool) {
  @saved.change(ticks => {
    ticks.known.retain(other => other != trick)
    if is_known { ticks.known.push(trick) }
  })
}
