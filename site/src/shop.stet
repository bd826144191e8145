// The page's state. Only the work that was done is saved, and the chronicle is worked out from it.
import json { Json }
import storage
import ./chronicle { Chronicle }
import ./draft { Draft }
import ./families { Family }
import ./ring { Work }
import ./words { Word }

// `works` has each family's work so far, under the family's name.
data Ledger { family: Family = :ashdown, works: Map<Text, List<Work>> = Map() }
Ledger is Json

live ledger = storage.slot("ledger", Ledger {})

// The last draft that was touched. It's ignored once another ring or heir is at the bench.
var touched: Draft? = none

pub live chronicle = chronicle_of(@ledger.value.family)

// The work in hand, or none when the last heir has had the ring.
pub live draft = @chronicle.next_heir().map(heir => {
  ring = @chronicle.ring()
  if @touched is some(kept) and kept.ring == ring and kept.heir == heir {
    kept
  } else {
    Draft(ring, heir)
  }
})

pub fn chronicle_of(family: Family) -> Chronicle {
  Chronicle(family, @ledger.value.works.get(family.name) else [])
}

fn touch(change: fn(edit Draft)) {
  var changed = @draft else return
  change(edit changed)
  @touched = changed
}

pub fn saw(position: Size) { touch(it => it.saw(position)) }

pub fn clear_draft() { @touched = none }
