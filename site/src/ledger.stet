// What's saved, and every way in which it can change. Only the work that was done is saved, and a
// chronicle is worked out from it.
import json { Json }
import ./chronicle { Chronicle }
import ./families { Family, ashdowns, marrables, penhallows, quills }
import ./ring { Work }

// What a family's work is saved under.
type Key = ashdown | marrable | quill | penhallow

// The work that was last on the bench for an heir. It's only for the ring that `after` leads to.
data SavedDraft { family: Key, after: List<Work>, work: Work }
SavedDraft is Json

// `family` is the one at the bench. `works` has each family's work so far, under its key's name.
// `drafts` has at most one for each heir, and keeps it when the ring is taken back from those
// before them.
pub type Ledger {
  family: Key = :ashdown,
  works: Map<Text, List<Work>> = Map(),
  drafts: List<SavedDraft> = [],
}

pub Ledger is Json

pub fn Ledger.new() -> Ledger { Ledger {} }

fn Ledger.family_at(self, key: Key) -> Family {
  match key {
    :ashdown => ashdowns
    :marrable => marrables
    :quill => quills
    :penhallow => penhallows
  }
}

fn Ledger.key_of(self, family: Family) -> Key {
  Key.all.first_where(key => @family_at(key) == family) else panic("there's no such family")
}

pub fn Ledger.at_bench(self) -> Family { @family_at(@family) }

fn Ledger.works_of(self, family: Family) -> List<Work> { @works.get(@key_of(family).name) else [] }

pub fn Ledger.chronicle_of(self, family: Family) -> Chronicle {
  Chronicle(family, @works_of(family))
}

fn Ledger.draft_after(self, family: Family, works: [Work]) -> Work? {
  key = @key_of(family)
  @drafts.last_where(it => it.family == key and it.after == works)?.work
}

// The work in hand for the chronicle's next heir, if any has been saved.
pub fn Ledger.draft_for(self, chronicle: Chronicle) -> Work? {
  @draft_after(chronicle.family, chronicle.works())
}

fn Ledger.put_draft(edit self, family: Key, after: [Work], work: Work) {
  @drafts.retain(it => it.family != family or it.after.size != after.size)
  @drafts.push(SavedDraft { family, after, work })
}

fn Ledger.is_as_seen(self, seen: Chronicle) -> Bool {
  @chronicle_of(seen.family).works() == seen.works()
}

spec fn Ledger.keeps_others(self, before: Ledger, changed: Family) -> Bool {
  every family: Family {
    family == changed or @works_of(family) == before.works_of(family)
  }
}

// Whether every draft is still there, except the one for the heir who follows `served` others.
spec fn Ledger.keeps_other_drafts(self, before: Ledger, family: Family, served: Int) -> Bool {
  every it in before.drafts {
    @drafts.has(it) or (it.family == @key_of(family) and it.after.size == served)
  }
}

pub fn Ledger.serve(edit self, family: Family) {
  claim @at_bench() == family

  // Turning to a family changes nobody's work.
  claim @works == old @works and @drafts == old @drafts

  @family = @key_of(family)
}

pub fn Ledger.begin_again(edit self, family: Family) {
  claim @at_bench() == family and @works_of(family).is_empty() and @keeps_others(old self, family)
  claim @drafts == (old @drafts).filter(it => it.family != @key_of(family))

  key = @key_of(family)
  @family = key
  @works[key.name] = []
  @drafts.retain(it => it.family != key)
}

// `seen` is the chronicle that the goldsmith was looking at. If another tab has changed it since,
// this changes no work and returns false.
pub fn Ledger.give(edit self, seen: Chronicle, work: Work) -> Bool {
  require seen.next_heir() is some(heir) and seen.ring().refusal(heir.girth, work) is none
  spec lived = (old self).chronicle_of(seen.family).works()
  claim @at_bench() == seen.family and @keeps_others(old self, seen.family)
  claim result == (lived == seen.works())

  // No life is lost or rewritten, whatever was seen.
  claim if result { @works_of(seen.family) == lived + [work] } else { @works == old @works }
  claim @drafts == old @drafts

  key = @key_of(seen.family)
  @family = key
  if not @is_as_seen(seen) { return false }
  @works[key.name] = seen.works() + [work]
  true
}

// Undoes the last life, and makes its work a draft again. As with `give`, it has to be the one that
// was seen.
pub fn Ledger.take_back(edit self, seen: Chronicle) -> Bool {
  require not seen.chapters.is_empty()
  spec lived = (old self).chronicle_of(seen.family).works()
  claim @at_bench() == seen.family and @keeps_others(old self, seen.family)
  claim result == (lived == seen.works())

  // Just one life is undone, whatever was seen.
  claim if result {
    @works_of(seen.family) == lived[..lived.size - 1]
  } else {
    @works == old @works
  }

  // Its work isn't lost, and nor is any that was done for a later heir.
  claim if result {
    @draft_after(seen.family, @works_of(seen.family)) == lived.last()
  }

  claim @keeps_other_drafts(old self, seen.family, seen.chapters.size - 1)

  key = @key_of(seen.family)
  @family = key
  if not @is_as_seen(seen) { return false }
  var works = seen.works()
  work = works.remove(works.size - 1)
  @put_draft(key, works, work)
  @works[key.name] = works
  true
}

// Saves the work in hand for the next heir, unless the chronicle has changed since it was seen.
pub fn Ledger.keep_draft(edit self, seen: Chronicle, work: Work) -> Bool {
  claim @at_bench() == seen.family and @works == old @works
  claim result == ((old self).chronicle_of(seen.family).works() == seen.works())
  claim if result { @draft_for(seen) == work } else { @drafts == old @drafts }
  claim @keeps_other_drafts(old self, seen.family, seen.chapters.size)

  key = @key_of(seen.family)
  @family = key
  if not @is_as_seen(seen) { return false }
  @put_draft(key, seen.works(), work)
  true
}
