// What's saved, and every way in which it can change. Only the work that was done is saved, and a
// chronicle is worked out from it.
import json { Json }
import ./chronicle { Chronicle }
import ./families { Family }
import ./ring { Work }

// The work that was last on the bench for an heir. It's only for the ring that `after` leads to.
data SavedDraft { family: Family, after: List<Work>, work: Work }
SavedDraft is Json

// `works` has each family's work so far, under the family's name. `drafts` has at most one for each
// heir, and keeps it when the ring is taken back from those before them.
pub type Ledger {
  pub readonly family: Family = :ashdown,
  works: Map<Text, List<Work>> = Map(),
  drafts: List<SavedDraft> = [],
}

pub Ledger is Json

pub fn Ledger.new() -> Ledger { Ledger {} }

fn Ledger.works_of(self, family: Family) -> List<Work> { @works.get(family.name) else [] }

pub fn Ledger.chronicle_of(self, family: Family) -> Chronicle {
  Chronicle(family, @works_of(family))
}

fn Ledger.draft_after(self, family: Family, works: [Work]) -> Work? {
  @drafts.last_where(it => it.family == family and it.after == works)?.work
}

// The work in hand for the chronicle's next heir, if any has been saved.
pub fn Ledger.draft_for(self, chronicle: Chronicle) -> Work? {
  @draft_after(chronicle.family, chronicle.works())
}

fn Ledger.put_draft(edit self, family: Family, after: [Work], work: Work) {
  @drafts.retain(it => it.family != family or it.after.size != after.size)
  @drafts.push(SavedDraft { family, after, work })
}

fn Ledger.is_as_seen(self, seen: Chronicle) -> Bool {
  @chronicle_of(seen.family).works() == seen.works()
}

spec fn Ledger.keeps_others(self, before: Ledger, changed: Family) -> Bool {
  every family: Family {
    family == changed or @works_of(family) == before.works_of(family)
  }
}

// Whether every draft is still there, except the one for the heir who follows `served` others.
spec fn Ledger.keeps_other_drafts(self, before: Ledger, family: Family, served: Int) -> Bool {
  every it in before.drafts {
    @drafts.has(it) or (it.family == family and it.after.size == served)
  }
}

pub fn Ledger.serve(edit self, family: Family) {
  claim @family == family

  // Turning to a family changes nobody's work.
  claim @works == old @works and @drafts == old @drafts

  @family = family
}

pub fn Ledger.begin_again(edit self, family: Family) {
  claim @family == family and @works_of(family).is_empty() and @keeps_others(old self, family)
  claim @drafts == (old @drafts).filter(it => it.family != family)

  @family = family
  @works[family.name] = []
  @drafts.retain(it => it.family != family)
}

// `seen` is the chronicle that the goldsmith was looking at. If another tab has changed it since,
// this changes no work and returns false.
pub fn Ledger.give(edit self, seen: Chronicle, work: Work) -> Bool {
  require seen.next_heir() is some(heir) and seen.ring().refusal(heir.girth, work) is none
  spec lived = (old self).chronicle_of(seen.family).works()
  claim @family == seen.family and @keeps_others(old self, seen.family)
  claim result == (lived == seen.works())

  // No life is lost or rewritten, whatever was seen.
  claim if result { @works_of(seen.family) == lived + [work] } else { @works == old @works }
  claim @drafts == old @drafts

  @family = seen.family
  if not @is_as_seen(seen) { return false }
  @works[seen.family.name] = seen.works() + [work]
  true
}

// Undoes the last life, and makes its work a draft again. As with `give`, it has to be the one that
// was seen.
pub fn Ledger.take_back(edit self, seen: Chronicle) -> Bool {
  require not seen.chapters.is_empty()
  spec lived = (old self).chronicle_of(seen.family).works()
  claim @family == seen.family and @keeps_others(old self, seen.family)
  claim result == (lived == seen.works())

  // Just one life is undone, whatever was seen.
  claim if result {
    @works_of(seen.family) == lived[..lived.size - 1]
  } else {
    @works == old @works
  }

  // Its work isn't lost, and nor is any that was done for a later heir.
  claim if result {
    @draft_after(seen.family, @works_of(seen.family)) == lived.last()
  }

  claim @keeps_other_drafts(old self, seen.family, seen.chapters.size - 1)

  @family = seen.family
  if not @is_as_seen(seen) { return false }
  var works = seen.works()
  work = works.remove(works.size - 1)
  @put_draft(seen.family, works, work)
  @works[seen.family.name] = works
  true
}

// Saves the work in hand for the next heir, unless the chronicle has changed since it was seen.
pub fn Ledger.keep_draft(edit self, seen: Chronicle, work: Work) -> Bool {
  claim @family == seen.family and @works == old @works
  claim result == ((old self).chronicle_of(seen.family).works() == seen.works())
  claim if result { @draft_for(seen) == work } else { @drafts == old @drafts }
  claim @keeps_other_drafts(old self, seen.family, seen.chapters.size)

  @family = seen.family
  if not @is_as_seen(seen) { return false }
  @put_draft(seen.family, seen.works(), work)
  true
}
