// The page's state. Only the work that was done is saved, and the chronicle is worked out from it.
import json { Json }
import storage
import ./chronicle { Chronicle }
import ./draft { Draft }
import ./families { Family }
import ./ring { Work }
import ./words { Word }

// `works` has each family's work so far, under the family's name.
data Ledger { family: Family = :ashdown, works: Map<Text, List<Work>> = Map() }
Ledger is Json

live ledger = storage.slot("ledger", Ledger {})

// The last draft that was touched. It's ignored once another ring or heir is at the bench.
var touched: Draft? = none

// Whether the page is still telling the life of the heir who was just given the ring.
var is_telling = false

pub live chronicle = chronicle_of(@ledger.value.family)

pub live chapter_being_told = if @is_telling { @chronicle.chapters.last() } else { none }

// The chapters that have gone into the book.
pub live chapters_written =
  @chronicle.chapters.size - (if @chapter_being_told is none { 0 } else { 1 })

// The work in hand, or none when the last heir has had the ring.
pub live draft = @chronicle.next_heir().map(heir => {
  ring = @chronicle.ring()
  if @touched is some(kept) and kept.ring == ring and kept.heir == heir {
    kept
  } else {
    Draft(ring, heir)
  }
})

pub fn chronicle_of(family: Family) -> Chronicle {
  Chronicle(family, @ledger.value.works.get(family.name) else [])
}

fn touch(change: fn(edit Draft)) {
  var changed = @draft else return
  change(edit changed)
  @touched = changed
}

pub fn saw(position: Size) { touch(it => it.saw(position)) }

pub fn open_at(joint: Size) { touch(it => it.open_at(joint)) }

pub fn punch(word: Word) { touch(it => it.punch(word)) }

pub fn rub_out(place: Size) { touch(it => it.rub_out(place)) }

pub fn lay_out(work: Work) { touch(it => it.lay_out(work)) }

pub fn clear_draft() { @touched = none }

// The button that changes the scene goes with it, and may have been far down the page.
fn show_new_scene() {
  Window.focus("scene")
  Window.scroll_to("top")
}

// Saves a family's work, and clears the bench for whatever comes next.
fn save(family: Family, works: List<Work>) {
  @ledger.change(it => {
    it.family = family
    it.works[family.name] = copy works
  })

  (@touched, @is_telling) = (none, false)
  show_new_scene()
}

pub fn serve(family: Family) {
  if family != @chronicle.family { save(family, chronicle_of(family).works()) }
}

pub fn begin_again(family: Family) { save(family, []) }

pub fn give_ring() {
  finished = @draft else return
  if finished.refusal() is not none { return }
  save(@chronicle.family, @chronicle.works() + [finished.work])
  @is_telling = true
}

pub fn finish_telling() {
  @is_telling = false
  show_new_scene()
}

// Puts the last heir's ring back on the bench, with its work laid out as it was.
pub fn take_ring_back() {
  var works = @chronicle.works()
  work = works.pop() else return
  save(@chronicle.family, works)
  lay_out(work)
}
