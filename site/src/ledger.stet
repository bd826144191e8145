// What's saved, and every way in which it can change. Only the work that was done is saved, and a
// chronicle is worked out from it.
import json { Json }
import ./chronicle { Chronicle }
import ./families { Family }
import ./ring { Work }

// `works` has each family's work so far, under the family's name.
pub type Ledger { pub readonly family: Family = :ashdown, works: Map<Text, List<Work>> = Map() }
pub Ledger is Json

pub fn Ledger.new() -> Ledger { Ledger {} }

fn Ledger.works_of(self, family: Family) -> List<Work> { @works.get(family.name) else [] }

pub fn Ledger.chronicle_of(self, family: Family) -> Chronicle {
  Chronicle(family, @works_of(family))
}

fn Ledger.is_as_seen(self, seen: Chronicle) -> Bool {
  @chronicle_of(seen.family).works() == seen.works()
}

spec fn Ledger.keeps_others(self, before: Ledger, changed: Family) -> Bool {
  every family: Family {
    family == changed or @works_of(family) == before.works_of(family)
  }
}

pub fn Ledger.serve(edit self, family: Family) {
  claim @family == family

  // Turning to a family changes nobody's work.
  claim @works == old @works

  @family = family
}

pub fn Ledger.begin_again(edit self, family: Family) {
  claim @family == family and @works_of(family).is_empty() and @keeps_others(old self, family)

  @family = family
  @works[family.name] = []
}

// `seen` is the chronicle that the goldsmith was looking at. If another tab has changed it since,
// this changes no work and returns false.
pub fn Ledger.give(edit self, seen: Chronicle, work: Work) -> Bool {
  spec lived = (old self).chronicle_of(seen.family).works()
  claim @family == seen.family and @keeps_others(old self, seen.family)
  claim result == (lived == seen.works())

  // No life is lost or rewritten, whatever was seen.
  claim if result { @works_of(seen.family) == lived + [work] } else { @works == old @works }

  @family = seen.family
  if not @is_as_seen(seen) { return false }
  @works[seen.family.name] = seen.works() + [work]
  true
}

// Undoes the last life. As with `give`, it has to be the one that was seen.
pub fn Ledger.take_back(edit self, seen: Chronicle) -> Bool {
  require not seen.chapters.is_empty()
  spec lived = (old self).chronicle_of(seen.family).works()
  claim @family == seen.family and @keeps_others(old self, seen.family)
  claim result == (lived == seen.works())

  // Just one life is undone, whatever was seen.
  claim if result {
    @works_of(seen.family) == lived[..lived.size - 1]
  } else {
    @works == old @works
  }

  @family = seen.family
  if not @is_as_seen(seen) { return false }
  @works[seen.family.name] = seen.works()[..seen.chapters.size - 1]
  true
}
