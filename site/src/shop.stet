// The page's state.
import storage
import widgets/toasts
import ./charter { Charter, Founding }
import ./chronicle { Chronicle }
import ./dealer { deal }
import ./draft { Draft }
import ./families { Family }
import ./ledger { Ledger }
import ./ring { Work }
import ./wedding { Wedding }
import ./words { Word }

live ledger = storage.slot("ledger", Ledger())

// Whether there's saved text that isn't a ledger. The next save sets it aside, as "ledger.unread".
pub live is_ledger_unreadable = @ledger.is_unreadable

// Whether the page is still telling the life of the heir who was just given the ring.
var is_telling = false

pub live families = @ledger.value.families()

pub live chronicle = chronicle_of(@ledger.value.at_bench())

pub live chapter_being_told = if @is_telling { @chronicle.chapters.last() } else { none }

// The chapters that have gone into the book.
pub live chapters_written =
  @chronicle.chapters.size - (if @chapter_being_told is none { 0 } else { 1 })

// The work in hand, or none when the last heir has had the ring.
pub live draft = @chronicle.next_heir().map(heir => {
  var in_hand = Draft(@chronicle.ring(), heir)
  if @ledger.value.draft_for(@chronicle) is some(work) { in_hand.lay_out(work) }
  in_hand
})

pub fn chronicle_of(family: Family) -> Chronicle { @ledger.value.chronicle_of(family) }

// Gives none for one of the four.
pub fn founding_of(family: Family) -> Founding? { @ledger.value.founding_of(family) }

fn explain_catching_up() {
  toasts.show("Another tab has changed this chronicle. Here it is as it now stands.")
}

fn touch(change: fn(edit Draft)) {
  var changed = copy @draft else return
  change(edit changed)
  (seen, work) = (@chronicle, changed.work)
  if not @ledger.change(it => it.keep_draft(seen, work)) { explain_catching_up() }
}

pub fn saw(position: Size) { touch(it => it.saw(position)) }

pub fn open_at(joint: Size) { touch(it => it.open_at(joint)) }

pub fn punch(word: Word) { touch(it => it.punch(word)) }

pub fn rub_out(place: Size) { touch(it => it.rub_out(place)) }

pub fn lay_out(work: Work) { touch(it => it.lay_out(work)) }

pub fn clear_draft() { touch(it => it.clear()) }

// The button that changes the scene goes with it, and may have been far down the page.
fn show_new_scene(is_life_told: Bool = false) {
  @is_telling = is_life_told
  Window.focus("scene")
  Window.scroll_to("top")
}

pub fn serve(family: Family) {
  if family == @chronicle.family { return }
  if not @ledger.change(it => it.serve(family)) { explain_catching_up() }
  show_new_scene()
}

// Brings a founded family to the bench, and adds it unless it's there already.
pub fn welcome(charter: Charter) {
  @ledger.change(it => it.add(charter))
  show_new_scene()
}

pub fn found(wedding: Wedding) { welcome(deal(wedding, Random.bytes(8).load_le64(0))) }

pub fn begin_again(family: Family) {
  if not @ledger.change(it => it.begin_again(family)) { explain_catching_up() }
  show_new_scene()
}

pub fn forget(family: Family) {
  was_at_bench = family == @chronicle.family
  @ledger.change(it => it.forget(family))
  if was_at_bench { show_new_scene() }
}

pub fn give_ring() {
  finished = @draft else return
  if finished.refusal() is not none { return }
  seen = @chronicle
  is_given = @ledger.change(it => it.give(seen, finished.work))
  if not is_given { explain_catching_up() }
  show_new_scene(is_life_told: is_given)
}

pub fn finish_telling() { show_new_scene() }

// Puts the last heir's ring back on the bench, with its work laid out as it was.
pub fn take_ring_back() {
  seen = @chronicle
  if seen.chapters.is_empty() { return }
  if not @ledger.change(it => it.take_back(seen)) { explain_catching_up() }
  show_new_scene()
}
