// Keeps a ledger in the browser, where other tabs may be saving it too, and a crash may undo saves.
import json
import storage
import ./backups { Backup, backups_in }
import ./ledger { Ledger, Stored, Versions, text_for }

// While a tab is busy, its storage stays as it was, and other tabs' saves wait in a queue. This
// lets the browser have turns until three in a row are short, by when the queue is empty. The
// allowance grows, so that it ends even where every turn is long, as in a hidden tab.
action listen() {
  skip if running

  var short_turns = 0, allowance = 10ms
  while short_turns < 3 {
    start = Clock.monotonic()
    await sleep(0ms)
    if Clock.monotonic() - start <= allowance {
      short_turns += 1
    } else {
      (short_turns, allowance) = (0, allowance * 2)
    }
  }
}

// Every save comes straight after this, with no slow work between. Those that wait together go on
// in the order that they came.
pub fn hear_other_tabs() {
  listen()
  await until not listen.running
}

fn ledger_in(text: Text?) -> Ledger? { Stored(try json.try_decode<Ledger>(try text)).current }

// Each save is backed up in the folder "saved". If it found text that this release hadn't left
// there, that goes in "found", which has to reach back as far as a crash can.
const findings_kept = 20

// `slot` has the ledger that's under `key`.
pub helper keeper(key: Str, slot: storage.slot<Ledger>) {
  live stored = Stored(slot.value)
  pub live value = @stored.current
  pub live is_unreadable = slot.is_unreadable

  // What was stored when it was last compared with the backup.
  var compared: Stored? = none

  // A save has to wait for this, or it would hide what a crash has taken. A busy tab of an earlier
  // release can undo saves too, so each of its changes gets the same check.
  pub live is_recovered = @compared is some(it) and (it == @stored or not @stored.is_amended())

  // The newest backup's, when they were last looked at.
  var backup_number = 0

  task recover {
    run while not @is_recovered
    restart on @stored

    before = @stored
    await compare_with_backup()
    @compared = before
  }

  fn compare_with_backup() {
    newest = (await backups_in("{key}/saved")).last()
    @backup_number = newest?.number else 0
    if newest is some(backup) and backup.number > @stored.number {
      await restore(backup)
    } else if @stored.number > @backup_number and Storage.get(:local, key) is some(text) {
      // The tab that saved it was closed before it had made the backup.
      backups.back_up("{key}/saved", @stored.number, text, 1)
    }
  }

  fn restore(backup: Backup) {
    stale = @stored
    var ledger = ledger_in(await Files.read_text(backup.file)) else return

    // What the lost saves first found there, if it wasn't as this release had left it.
    since = (await backups_in("{key}/found")).filter(it => it.number > stale.number)
    finding = if @is_unreadable { since.last() } else { since.first() }
    found = if finding is some(it) { await Files.read_text(it.file) } else { none }
    overwritten = ledger_in(found) else stale.written
    ledger.merge(Versions { base: stale.written, overwritten, current: stale.current })

    await hear_other_tabs()
    slot.read_again()

    // Text that can't be read is newer than the backup, unless the lost saves had set it aside.
    is_newly_unreadable = @is_unreadable and Storage.get(:local, key) != found
    if @stored == stale and not is_newly_unreadable { write(ledger) }
  }

  pub fn read_again() { slot.read_again() }

  // Edits the ledger as it was last read, and saves it if that has changed anything.
  pub fn change<R: Owned>(make_change: pure fn(edit Ledger) -> R) -> R {
    var ledger = copy @value
    answer = make_change(edit ledger)
    if ledger != @value { write(ledger) }
    answer
  }

  // Once a slot has saved, a tab of an earlier release refuses any text that it wouldn't have
  // written itself, and those releases don't agree. So the slot only gets a ledger that can't be
  // saved, which it holds for this visit, with a notice.
  fn write(ledger: Ledger) {
    // Going by the clock puts this ahead even of a backup that couldn't be read.
    number = max(max(@stored.number, @backup_number) + 1, Clock.now().ms())
    whole = ledger.sealed(number)
    (found, text) = (Storage.get(:local, key), text_for(whole))
    is_as_left = not @stored.is_amended() and not @is_unreadable
    is_saved = (not @is_unreadable or Storage.set(:local, "{key}.unread", found))
      and Storage.set(:local, key, text)
    if not is_saved { return slot.set(whole) }

    if not is_as_left and found is some(it) {
      backups.back_up("{key}/found", number, it, findings_kept)
    }

    backups.back_up("{key}/saved", number, text, 1)

    // A slot that holds a ledger that wasn't saved won't let go of it for one that it reads.
    if slot.has_failed { slot.set(whole) } else { slot.read_again() }
  }
}
