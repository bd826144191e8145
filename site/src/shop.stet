// The page's state.
import storage
import widgets/toasts
import ./chronicle { Chronicle }
import ./draft { Draft }
import ./families { Family }
import ./ledger { Ledger }
import ./ring { Work }
import ./words { Word }

live ledger = storage.slot("ledger", Ledger())

// The last draft that was touched. It's ignored once another ring or heir is at the bench.
var touched: Draft? = none

// Whether the page is still telling the life of the heir who was just given the ring.
var is_telling = false

pub live chronicle = chronicle_of(@ledger.value.family)

pub live chapter_being_told = if @is_telling { @chronicle.chapters.last() } else { none }

// The chapters that have gone into the book.
pub live chapters_written =
  @chronicle.chapters.size - (if @chapter_being_told is none { 0 } else { 1 })

// The work in hand, or none when the last heir has had the ring.
pub live draft = @chronicle.next_heir().map(heir => {
  ring = @chronicle.ring()
  if @touched is some(kept) and kept.ring == ring and kept.heir == heir {
    kept
  } else {
    Draft(ring, heir)
  }
})

pub fn chronicle_of(family: Family) -> Chronicle { @ledger.value.chronicle_of(family) }

fn touch(change: fn(edit Draft)) {
  var changed = @draft else return
  change(edit changed)
  @touched = changed
}

pub fn saw(position: Size) { touch(it => it.saw(position)) }

pub fn open_at(joint: Size) { touch(it => it.open_at(joint)) }

pub fn punch(word: Word) { touch(it => it.punch(word)) }

pub fn rub_out(place: Size) { touch(it => it.rub_out(place)) }

pub fn lay_out(work: Work) { touch(it => it.lay_out(work)) }

pub fn clear_draft() { @touched = none }

// The button that changes the scene goes with it, and may have been far down the page.
fn show_new_scene() {
  Window.focus("scene")
  Window.scroll_to("top")
}

fn clear_bench() {
  (@touched, @is_telling) = (none, false)
  show_new_scene()
}

fn explain_catching_up() {
  toasts.show("Another tab has changed this chronicle. Here it is as it now stands.")
}

pub fn serve(family: Family) {
  if family == @chronicle.family { return }
  @ledger.change(it => it.serve(family))
  clear_bench()
}

pub fn begin_again(family: Family) {
  @ledger.change(it => it.begin_again(family))
  clear_bench()
}

pub fn give_ring() {
  finished = @draft else return
  if finished.refusal() is not none { return }
  seen = @chronicle
  is_given = @ledger.change(it => it.give(seen, finished.work))
  clear_bench()
  if is_given { @is_telling = true } else { explain_catching_up() }
}

pub fn finish_telling() {
  @is_telling = false
  show_new_scene()
}

// Puts the last heir's ring back on the bench, with its work laid out as it was.
pub fn take_ring_back() {
  seen = @chronicle
  last = seen.chapters.last() else return
  is_taken = @ledger.change(it => it.take_back(seen))
  clear_bench()
  if is_taken { lay_out(last.work) } else { explain_catching_up() }
}
