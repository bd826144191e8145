// What's saved, and every way in which the player can change it. Only the founded families and the
// work that was done are saved, and a chronicle is worked out from them.
//
// The proofs about saving stop at the end of this file. Its two parts need a ledger's fields, and
// have to keep the claims on its type, but what they do with the work in it is only tested.
// stored.stet has the form that a ledger is stored in, and merge.stet combines two after a crash.
import json { Json }
import ./charter { Charter, Founding }
import ./chronicle { Chronicle, names_change_no_life }
import ./draft { stage_of }
import ./families { Family, ashdowns, marrables, penhallows, quills, the_four }
import ./names { Names }
import ./ring { Work }

part stored, merge

// What a family's work is saved under. A founded family's is its place in the ledger's list.
type Key = ashdown | marrable | quill | penhallow | founded(Size)

fn Key.text(self) -> Text {
  match self {
    :ashdown => "ashdown"
    :marrable => "marrable"
    :quill => "quill"
    :penhallow => "penhallow"
    :founded(place) => "{place}"
  }
}

// The work that was last on the bench for an heir. It's only for the ring that `after` leads to.
data SavedDraft { family: Key, after: List<Work>, work: Work }
SavedDraft is Json

const most_drafts_per_heir = 50

// `family` is the one at the bench. `works` has each family's work so far, under its key's text.
// `drafts` has one for each heir and run of work before them, and the last was changed most lately.
// A family that's forgotten leaves a gap in `founded`, so that no other's key changes.
pub type Ledger {
  family: Key = :ashdown,
  works: Map<Text, List<Work>> = Map(),
  drafts: List<SavedDraft> = [],
  founded: List<Founding?> = [],
}
  // The family at the bench hasn't been forgotten.
  claim if @family is :founded(place) { place < @founded.size and @founded[place] is not none }
  // No family is there twice.
  // allow(slow-guard): Each family is added by hand, so there are few.
  claim every i, entry in @founded {
    if entry is some(founding) {
      not the_four.has(founding.family)
        and every j in 0..i { @founded[j]?.family != founding.family }
    }
  }

pub Ledger is Json

pub fn Ledger.new() -> Ledger { Ledger {} }

// Gives none for a family that was never added, or has been forgotten.
fn Ledger.key_of(self, family: Family) -> Key? {
  if family == ashdowns { return :ashdown }
  if family == marrables { return :marrable }
  if family == quills { return :quill }
  if family == penhallows { return :penhallow }
  :founded(try @founded.find_where(entry => entry?.family == family))
}

fn Ledger.has(self, family: Family) -> Bool { @key_of(family) is not none }

// The four, and then the others in the order that they were added.
pub fn Ledger.families(self) -> List<Family> {
  the_four + @founded.filter_map(entry => entry?.family)
}

// Gives none for one of the four.
pub fn Ledger.founding_of(self, family: Family) -> Founding? {
  claim (result is none) == (the_four.has(family) or not @has(family))
  claim if result is some(founding) { founding.family == family }

  :founded(place) = try @key_of(family) else return none
  @founded[place]
}

pub fn Ledger.at_bench(self) -> Family {
  match @family {
    :ashdown => ashdowns
    :marrable => marrables
    :quill => quills
    :penhallow => penhallows
    :founded(place) => @founded[place]?.family else panic("they've been forgotten")
  }
}

fn Ledger.works_of(self, family: Family) -> List<Work> {
  key = @key_of(family) else return []
  @works.get(key.text()) else []
}

pub fn Ledger.chronicle_of(self, family: Family) -> Chronicle {
  Chronicle(family, @works_of(family))
}

fn Ledger.draft_after(self, family: Family, works: [Work]) -> Work? {
  key = try @key_of(family)
  @drafts.last_where(it => it.family == key and it.after == works)?.work
}

// The work in hand for the chronicle's next heir, if any has been saved.
pub fn Ledger.draft_for(self, chronicle: Chronicle) -> Work? {
  @draft_after(chronicle.family, chronicle.works())
}

// Replaces the draft that follows this run of work, or removes it if `work` is none.
fn Ledger.put_draft(edit self, family: Key, after: [Work], work: Work?) {
  claim @keeps_other_drafts(old self, family, after)

  others =
    @drafts.filter(it => it.family == family and it.after.size == after.size and it.after != after)

  @drafts.retain(it => it.family != family or it.after != after)
  some(in_hand) = work else return
  if others.size >= most_drafts_per_heir { @drafts.retain(it => it != others[0]) }
  @drafts.push(SavedDraft { family, after, work: in_hand })
}

fn Ledger.erase_work(edit self, family: Key) {
  @works.retain((text, _) => text != family.text())
  @drafts.retain(it => it.family != family)
}

fn Ledger.is_as_seen(self, seen: Chronicle) -> Bool {
  @chronicle_of(seen.family).works() == seen.works()
}

// Whether every other family has the work that it had, under the same key.
spec fn Ledger.keeps_others(self, before: Ledger, changed: Family) -> Bool {
  every family: Family {
    family == changed
      or (@key_of(family) == before.key_of(family) and @works_of(family) == before.works_of(family))
  }
}

// Whether every draft is still there, except the one that follows `run`. If its heir has 50 others,
// the one that was changed longest ago may go too.
spec fn Ledger.keeps_other_drafts(self, before: Ledger, key: Key?, run: [Work]) -> Bool {
  others =
    before.drafts.filter(it => it.family == key and it.after.size == run.size and it.after != run)

  every it in before.drafts {
    @drafts.has(it)
      or (it.family == key and it.after == run)
      or (others.size >= 50 and it == others[0])
  }
}

// Whether the family has come to the bench. One that has been forgotten changes nothing at all.
spec fn Ledger.has_turned_to(self, before: Ledger, family: Family) -> Bool {
  if before.has(family) {
    @at_bench() == family and @founded == before.founded
  } else {
    identical(self, before)
  }
}

// Brings a founded family to the bench, and adds it unless it's there already.
pub fn Ledger.add(edit self, charter: Charter) {
  spec family = charter.founding.family
  claim @at_bench() == family and @keeps_others(old self, family)
  claim if (old self).has(family) {
    @founded == old @founded and @works == old @works and @drafts == old @drafts
  } else {
    @founded == old @founded + [some(charter.founding)]
      and @works_of(family).is_empty()
      and @drafts == (old @drafts).filter(it => it.family != @key_of(family))
  }

  if @serve(charter.founding.family) { return }
  key = Key.founded(@founded.size)
  @founded.push(charter.founding)
  @erase_work(key)
  @family = key
}

// Removes a founded family, with its chronicle and its drafts. One that has gone already is no
// refusal. But this returns false if their heirs are still here under other names, as when another
// tab has corrected them, or if they're one of the four.
pub fn Ledger.forget(edit self, family: Family) -> Bool {
  claim result
    == if (old self).has(family) {
      not the_four.has(family)
    } else {
      every other in (old self).families() { other.heirs != family.heirs }
    }

  claim @keeps_others(old self, family)
  claim if (old self).has(family) and not the_four.has(family) {
    not @has(family)
      and @drafts == (old @drafts).filter(it => it.family != (old self).key_of(family))
      and @at_bench()
        == if (old self).at_bench() == family { ashdowns } else { (old self).at_bench() }
  } else {
    identical(self, old self)
  }

  key = @key_of(family) else return @families().all(other => other.heirs != family.heirs)
  :founded(place) = key else return false
  @remove(place)
  true
}

fn Ledger.remove(edit self, place: Size) {
  require place < @founded.size

  if @family == :founded(place) { @family = :ashdown }
  @founded[place] = none
  @erase_work(:founded(place))
}

// `missing` is for a family that isn't among the founded ones, as when another tab has corrected or
// forgotten it. `twin` is for names that would make it the same as another, whose work is its own.
pub type Obstacle = missing | twin

pub fn Ledger.obstacle_to_correcting(self, family: Family, names: Names) -> Obstacle? {
  if @founding_of(family) is none { return :missing }
  corrected = family.renamed(names)
  if corrected != family and @has(corrected) { :twin } else { none }
}

// Changes a founded family's names. It keeps its key, and so its work and its place in the list.
pub fn Ledger.correct(edit self, family: Family, names: Names) -> Bool {
  spec corrected = family.renamed(names)
  claim result
    == ((old self).has(family)
      and not the_four.has(family)
      and corrected.is_well_named()
      and (corrected == family or not (old self).has(corrected)))
  claim if not result or corrected == family { identical(self, old self) }

  // No work, no draft and no other family changes, and the bench keeps whoever it had.
  claim identical(self, Ledger { ..old self, founded: @founded })
  claim @founded.size == old @founded.size and every place, was in old @founded {
    @founded[place]
      == if result and was is some(it) and it.family == family {
        some(Founding { ..it, family: corrected })
      } else {
        was
      }
  }

  // Under its new names, the family has every life and draft that it had.
  claim if result {
    @works_of(corrected) == (old self).works_of(family)
      and @key_of(corrected) == (old self).key_of(family)
  }

  claim if result
      and (old self).chronicle_of(family) returns before
      and @chronicle_of(corrected) returns after {
    after.chapters == before.chapters and @draft_for(after) == (old self).draft_for(before)
  }

  proof names_change_no_life(family, corrected, @works_of(family))
  if not names.are_in_order() or @obstacle_to_correcting(family, names) is not none { return false }
  some(:founded(place)) = @key_of(family) else panic("they aren't founded")
  edit founding = @founded[place] else panic("they've been forgotten")
  founding.family = family.renamed(names)
  true
}

// This and the rest return false if another tab has forgotten the family, or corrected its names.
pub fn Ledger.serve(edit self, family: Family) -> Bool {
  claim @has_turned_to(old self, family) and result == @has(family)

  // Turning to a family changes nobody's work.
  claim @works == old @works and @drafts == old @drafts

  @family = @key_of(family) else return false
  true
}

pub fn Ledger.begin_again(edit self, family: Family) -> Bool {
  claim @has_turned_to(old self, family) and result == @has(family)
  claim @works_of(family).is_empty() and @keeps_others(old self, family)
  claim @drafts == (old @drafts).filter(it => it.family != @key_of(family))

  key = @key_of(family) else return false
  @family = key
  @erase_work(key)
  true
}

// `seen` is the chronicle that the goldsmith was looking at. If another tab has changed it since,
// this changes no work and returns false.
pub fn Ledger.give(edit self, seen: Chronicle, work: Work) -> Bool {
  require seen.next_heir() is some(heir) and seen.ring().refusal(heir.girth, work) is none
  spec lived = (old self).chronicle_of(seen.family).works()
  claim @has_turned_to(old self, seen.family) and @keeps_others(old self, seen.family)
  claim result == (@has(seen.family) and lived == seen.works())

  // No life is lost or rewritten, whatever was seen.
  claim if result { @works_of(seen.family) == lived + [work] } else { @works == old @works }
  claim @drafts == old @drafts

  key = @key_of(seen.family) else return false
  @family = key
  if not @is_as_seen(seen) { return false }
  @works[key.text()] = seen.works() + [work]
  true
}

// Undoes the last life, and makes its work a draft again. As with `give`, it has to be the one that
// was seen.
pub fn Ledger.take_back(edit self, seen: Chronicle) -> Bool {
  require not seen.chapters.is_empty()
  spec lived = (old self).chronicle_of(seen.family).works()
  claim @has_turned_to(old self, seen.family) and @keeps_others(old self, seen.family)
  claim result == (@has(seen.family) and lived == seen.works())

  // Just one life is undone, whatever was seen.
  claim if result {
    @works_of(seen.family) == lived[..lived.size - 1]
  } else {
    @works == old @works
  }

  // Its work isn't lost, and nor is any that was done for a later heir.
  claim if result {
    @draft_after(seen.family, @works_of(seen.family)) == lived.last()
  }

  claim @keeps_other_drafts(old self, @key_of(seen.family), seen.works()[..seen.chapters.size - 1])

  key = @key_of(seen.family) else return false
  @family = key
  if not @is_as_seen(seen) { return false }
  var works = seen.works()
  work = works.remove(works.size - 1)
  @put_draft(key, works, work)
  @works[key.text()] = works
  true
}

// Saves the work in hand for the next heir, unless the chronicle has changed since it was seen. An
// empty bench has no draft, and so takes up none of the heir's 50.
pub fn Ledger.keep_draft(edit self, seen: Chronicle, work: Work) -> Bool {
  claim @has_turned_to(old self, seen.family) and @works == old @works
  claim result
    == (@has(seen.family) and (old self).chronicle_of(seen.family).works() == seen.works())
  claim if not result {
    @drafts == old @drafts
  } else if stage_of(work) == :empty {
    @draft_for(seen) is none
  } else {
    @draft_for(seen) == work
  }

  claim @keeps_other_drafts(old self, @key_of(seen.family), seen.works())

  key = @key_of(seen.family) else return false
  @family = key
  if not @is_as_seen(seen) { return false }
  draft = if stage_of(work) == :empty { none } else { some(copy work) }
  if @draft_for(seen) != draft { @put_draft(key, seen.works(), draft) }
  true
}
