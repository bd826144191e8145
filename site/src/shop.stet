// The page's state.
import storage
import widgets/toasts
import ./charter { Charter, Founding }
import ./chronicle { Chronicle }
import ./dealer { deal }
import ./draft { Draft }
import ./families { Family, ashdowns, the_four }
import ./keeper { hear_other_tabs, keeper }
import ./ledger { Ledger, Obstacle, text_for }
import ./names { Names }
import ./ring { Work }
import ./wedding { Wedding }
import ./words { Word }

// Founded families have a ledger to themselves. A tab that has been open since before there were
// any can't read one that has them, and would save over it.
live ledger_slot = storage.slot("ledger", Ledger(), to_text: text_for)
live founded_slot = storage.slot("founded", Ledger(), to_text: text_for)
live ledger = keeper("ledger", @ledger_slot)
live founded = keeper("founded", @founded_slot)
live is_recovered = @ledger.is_recovered and @founded.is_recovered

// Which ledger has the family. Whatever works for any family goes through `look_up` or `save`.
fn is_founded(family: Family) -> Bool { not the_four.has(family) }

// Asks something of the ledger that has the family. Returning the ledger would copy it.
fn look_up<R: Owned>(family: Family, ask: fn(Ledger) -> R) -> R {
  if is_founded(family) { ask(@founded.value) } else { ask(@ledger.value) }
}

// Whether there's saved text that isn't a ledger. The next save there sets it aside, as
// "ledger.unread" or "founded.unread".
pub live is_ledger_unreadable = @ledger.is_unreadable or @founded.is_unreadable

// Whether the page is still telling the life of the heir who was just given the ring.
var is_telling = false

// How many presses in this tab have been saved as drafts. `give_ring` waits its turn behind earlier
// presses, and tells by this whether they've changed the work that it was shown.
var presses_drafted = 0

pub live families = @founded.value.families()

// The founded families' ledger says who's at the bench. If it names one of the four, that only
// means that no founded family is, and the four's ledger says which.
live family_at_bench = look_up(@founded.value.at_bench(), it => it.at_bench())

pub live chronicle = chronicle_of(@family_at_bench)

pub live chapter_being_told = if @is_telling { @chronicle.chapters.last() } else { none }

// The chapters that have gone into the book.
pub live chapters_written =
  @chronicle.chapters.size - (if @chapter_being_told is none { 0 } else { 1 })

// The work in hand, or none when the last heir has had the ring.
pub live draft = draft_on(@chronicle)

fn draft_on(seen: Chronicle) -> Draft? {
  var in_hand = Draft(seen.ring(), try seen.next_heir())
  if look_up(seen.family, it => it.draft_for(seen)) is some(work) { in_hand.lay_out(work) }
  in_hand
}

pub fn chronicle_of(family: Family) -> Chronicle { look_up(family, it => it.chronicle_of(family)) }

// Gives none for one of the four.
pub fn founding_of(family: Family) -> Founding? { @founded.value.founding_of(family) }

// Waits until the ledgers have what other tabs have saved, and what a crash had taken.
fn catch_up() {
  loop {
    await hear_other_tabs()
    @ledger.read_again()
    @founded.read_again()
    if @is_recovered { return }
    await until @is_recovered
  }
}

// Changes the ledger that has the family. If the change is refused, this says so and returns false.
fn save(family: Family, change: pure fn(edit Ledger) -> Bool) -> Bool {
  is_done = if is_founded(family) { @founded.change(change) } else { change_the_four(change) }
  if not is_done {
    toasts.show("Another tab has changed this chronicle. Here it is as it now stands.")
  }

  is_done
}

// Any such change brings its family to the bench, so a founded family has to leave. Their ledger
// says that none is there by naming the Ashdowns, whichever of the four it really is.
fn change_the_four(change: pure fn(edit Ledger) -> Bool) -> Bool {
  is_done = @ledger.change(change)
  _ = @founded.change(it => it.serve(ashdowns))
  is_done
}

// Returns false if another tab has changed the chronicle since the press, which is then ignored.
fn touch(change: fn(edit Draft)) -> Bool {
  seen = @chronicle
  await catch_up()
  var changed = draft_on(seen) else return false
  change(edit changed)
  work = changed.work
  is_kept = save(seen.family, it => it.keep_draft(seen, work))
  if is_kept { @presses_drafted += 1 }
  is_kept
}

pub action saw(position: Size) {
  overlap if running
  _ = await touch(it => it.saw(position))
}

pub action open_at(joint: Size) {
  overlap if running
  _ = await touch(it => it.open_at(joint))
}

pub action punch(word: Word) {
  overlap if running
  _ = await touch(it => it.punch(word))
}

pub action rub_out(place: Size) {
  overlap if running
  _ = await touch(it => it.rub_out(place))
}

pub action clear_draft() {
  overlap if running
  _ = await touch(it => it.clear())
}

pub fn lay_out(work: Work) -> Bool { await touch(it => it.lay_out(work)) }

// The button that changes the scene goes with it, and may have been far down the page.
fn show_new_scene(is_life_told: Bool = false) {
  @is_telling = is_life_told
  Window.focus("scene")
  Window.scroll_to("top")
}

pub fn serve(family: Family) {
  if family == @chronicle.family { return }
  await catch_up()
  _ = save(family, it => it.serve(family))
  show_new_scene()
}

// Brings a founded family to the bench, and adds it unless it's there already.
pub fn welcome(charter: Charter) {
  await catch_up()
  @founded.change(it => it.add(charter))
  show_new_scene()
}

pub fn found(wedding: Wedding) { await welcome(deal(wedding, Random.bytes(8).load_le64(0))) }

pub fn begin_again(family: Family) {
  await catch_up()
  _ = save(family, it => it.begin_again(family))
  show_new_scene()
}

pub fn obstacle_to_correcting(family: Family, names: Names) -> Obstacle? {
  @founded.value.obstacle_to_correcting(family, names)
}

// Unlike the other saves, this leaves the bench and the scene as they are.
pub fn correct(family: Family, names: Names) -> Bool {
  await catch_up()
  @founded.change(it => it.correct(family, names))
}

pub fn forget(family: Family) {
  await catch_up()
  was_at_bench = family == @family_at_bench
  _ = save(family, it => it.forget(family))
  if not was_at_bench { return }

  // The Ashdowns take their place. Otherwise it would go to whichever of the four was last served.
  _ = save(ashdowns, it => it.serve(ashdowns))
  show_new_scene()
}

pub action give_ring() {
  skip if running

  (seen, shown, drafted_before) = (@chronicle, @draft, @presses_drafted)
  await catch_up()

  // The heir gets the work that this tab was showing, and not another tab's draft, unless earlier
  // presses here have changed it since.
  finished = (if @presses_drafted == drafted_before { shown } else { draft_on(seen) }) else return
  if finished.refusal() is not none { return }
  is_given = save(seen.family, it => it.give(seen, finished.work))
  show_new_scene(is_life_told: is_given)
}

pub fn finish_telling() { show_new_scene() }

// Puts the last heir's ring back on the bench, with its work laid out as it was.
pub action take_ring_back() {
  skip if running

  seen = @chronicle
  if seen.chapters.is_empty() { return }
  await catch_up()
  _ = save(seen.family, it => it.take_back(seen))
  show_new_scene()
}
