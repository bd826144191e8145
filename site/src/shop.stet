// The page's state.
import storage
import widgets/toasts
import ./charter { Charter, Founding }
import ./chronicle { Chronicle }
import ./dealer { deal }
import ./draft { Draft }
import ./families { Family, ashdowns, the_four }
import ./keeper { hear_other_tabs, keeper }
import ./ledger { Ledger, Obstacle, text_for }
import ./names { Names }
import ./ring { Work }
import ./wedding { Wedding }
import ./words { Word }

// Founded families have a ledger to themselves. A tab that has been open since before there were
// any can't read one that has them, and would save over it.
live ledger_slot = storage.slot("ledger", Ledger(), to_text: text_for)
live founded_slot = storage.slot("founded", Ledger(), to_text: text_for)
live ledger = keeper("ledger", @ledger_slot)
live founded = keeper("founded", @founded_slot)
live is_recovered = @ledger.is_recovered and @founded.is_recovered

// Whether there's saved text that isn't a ledger. The next save there sets it aside, as
// "ledger.unread" or "founded.unread".
pub live is_ledger_unreadable = @ledger.is_unreadable or @founded.is_unreadable

// Whether the page is still telling the life of the heir who was just given the ring.
var is_telling = false

// How many times a tool has changed a draft in this tab.
var touches = 0

pub live families = @founded.value.families()

// While the founded families' ledger is turned to one of the four, the other says which.
live ledger_in_use = if the_four.has(@founded.value.at_bench()) {
  @ledger.value
} else {
  @founded.value
}

pub live chronicle = chronicle_of(@ledger_in_use.at_bench())

pub live chapter_being_told = if @is_telling { @chronicle.chapters.last() } else { none }

// The chapters that have gone into the book.
pub live chapters_written =
  @chronicle.chapters.size - (if @chapter_being_told is none { 0 } else { 1 })

// The work in hand, or none when the last heir has had the ring.
pub live draft = draft_on(@chronicle)

fn draft_on(seen: Chronicle) -> Draft? {
  var in_hand = Draft(seen.ring(), try seen.next_heir())
  saved = if the_four.has(seen.family) {
    @ledger.value.draft_for(seen)
  } else {
    @founded.value.draft_for(seen)
  }

  if saved is some(work) { in_hand.lay_out(work) }
  in_hand
}

pub fn chronicle_of(family: Family) -> Chronicle {
  if the_four.has(family) {
    @ledger.value.chronicle_of(family)
  } else {
    @founded.value.chronicle_of(family)
  }
}

// Gives none for one of the four.
pub fn founding_of(family: Family) -> Founding? { @founded.value.founding_of(family) }

// Waits until the ledgers have what other tabs have saved, and what a crash had taken.
fn catch_up() {
  loop {
    await hear_other_tabs()
    @ledger.read_again()
    @founded.read_again()
    if @is_recovered { return }
    await until @is_recovered
  }
}

// Changes the ledger that has the family, which brings them to the bench.
fn save(family: Family, change: pure fn(edit Ledger) -> Bool) -> Bool {
  if not the_four.has(family) { return @founded.change(change) }

  is_done = @ledger.change(change)
  _ = @founded.change(it => it.serve(ashdowns))
  is_done
}

fn explain_catching_up() {
  toasts.show("Another tab has changed this chronicle. Here it is as it now stands.")
}

// Returns false if another tab has changed the chronicle since the press, which is then ignored.
fn touch(change: fn(edit Draft)) -> Bool {
  seen = @chronicle
  await catch_up()
  var changed = draft_on(seen) else return false
  change(edit changed)
  work = changed.work
  is_kept = save(seen.family, it => it.keep_draft(seen, work))
  if is_kept { @touches += 1 } else { explain_catching_up() }
  is_kept
}

pub action saw(position: Size) {
  overlap if running
  _ = await touch(it => it.saw(position))
}

pub action open_at(joint: Size) {
  overlap if running
  _ = await touch(it => it.open_at(joint))
}

pub action punch(word: Word) {
  overlap if running
  _ = await touch(it => it.punch(word))
}

pub action rub_out(place: Size) {
  overlap if running
  _ = await touch(it => it.rub_out(place))
}

pub action clear_draft() {
  overlap if running
  _ = await touch(it => it.clear())
}

pub fn lay_out(work: Work) -> Bool { await touch(it => it.lay_out(work)) }

// The button that changes the scene goes with it, and may have been far down the page.
fn show_new_scene(is_life_told: Bool = false) {
  @is_telling = is_life_told
  Window.focus("scene")
  Window.scroll_to("top")
}

pub fn serve(family: Family) {
  if family == @chronicle.family { return }
  await catch_up()
  if not save(family, it => it.serve(family)) { explain_catching_up() }
  show_new_scene()
}

// Brings a founded family to the bench, and adds it unless it's there already.
pub fn welcome(charter: Charter) {
  await catch_up()
  @founded.change(it => it.add(charter))
  show_new_scene()
}

pub fn found(wedding: Wedding) { await welcome(deal(wedding, Random.bytes(8).load_le64(0))) }

pub fn begin_again(family: Family) {
  await catch_up()
  if not save(family, it => it.begin_again(family)) { explain_catching_up() }
  show_new_scene()
}

pub fn obstacle_to_correcting(family: Family, names: Names) -> Obstacle? {
  @founded.value.obstacle_to_correcting(family, names)
}

// Unlike the other saves, this leaves the bench and the scene as they are.
pub fn correct(family: Family, names: Names) -> Bool {
  await catch_up()
  @founded.change(it => it.correct(family, names))
}

pub fn forget(family: Family) {
  await catch_up()
  (was_at_bench, was_corrected) = @founded.change(it => {
    is_at_bench = it.at_bench() == family
    listed = it.families()
    is_corrected = not listed.has(family) and listed.any(other => other.heirs == family.heirs)
    it.forget(family)
    (is_at_bench, is_corrected)
  })

  if was_corrected { explain_catching_up() }
  if was_at_bench {
    _ = @ledger.change(it => it.serve(ashdowns))
    show_new_scene()
  }
}

pub action give_ring() {
  skip if running

  (seen, shown, touches_shown) = (@chronicle, @draft, @touches)
  await catch_up()

  // The heir gets the work that was on the bench, unless earlier presses here have changed it
  // since.
  finished = (if @touches == touches_shown { shown } else { draft_on(seen) }) else return
  if finished.refusal() is not none { return }
  is_given = save(seen.family, it => it.give(seen, finished.work))
  if not is_given { explain_catching_up() }
  show_new_scene(is_life_told: is_given)
}

pub fn finish_telling() { show_new_scene() }

// Puts the last heir's ring back on the bench, with its work laid out as it was.
pub action take_ring_back() {
  skip if running

  seen = @chronicle
  if seen.chapters.is_empty() { return }
  await catch_up()
  if not save(seen.family, it => it.take_back(seen)) { explain_catching_up() }
  show_new_scene()
}
