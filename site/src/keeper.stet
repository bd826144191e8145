// Keeps a ledger in the browser, where other tabs may be saving it too, and a crash may undo saves.
import json
import storage
import ./backups { Backup, backups_in }
import ./ledger { Ledger }
import ./stored { Stored, text_for, with_duplicate }

// While a tab is busy, its storage stays as it was, and other tabs' saves wait in a queue. This
// lets the browser have turns until three in a row are short, by when the queue is empty. The
// allowance grows, so that it ends even where every turn is long, as in a hidden tab.
action listen() {
  skip if running

  var short_turns = 0, allowance = 10ms
  while short_turns < 3 {
    start = Clock.monotonic()
    await sleep(0ms)
    if Clock.monotonic() - start <= allowance {
      short_turns += 1
    } else {
      (short_turns, allowance) = (0, allowance * 2)
    }
  }
}

// Every save comes straight after this, with no slow work between. Those that wait together go on
// in the order that they came.
pub fn hear_other_tabs() {
  listen()
  await until not listen.running
}

fn stored_in(backup: Backup) -> Stored? {
  Stored(try json.try_decode<Ledger>(try await Files.read_text(backup.file)))
}

// `slot` has the ledger that's under `key`.
pub helper keeper(key: Str, slot: storage.slot<Ledger>) {
  live stored = Stored(slot.value)
  pub live value = @stored.current
  pub live is_unreadable = slot.is_unreadable

  // A save has to wait for this, or it would hide what a crash has taken.
  pub var is_recovered = false

  var backup_number = 0

  task recover {
    await compare_with_backup()
    @is_recovered = true
  }

  fn compare_with_backup() {
    newest = (await backups_in("{key}/saved")).last()
    @backup_number = newest?.number else 0
    if newest is some(backup) and backup.number > @stored.number {
      saved = await stored_in(backup) else return
      await hear_other_tabs()
      slot.read_again()
      if saved.number <= @stored.number or @is_unreadable or @stored.is_amended() { return }
      write(saved.current)
    } else if @stored.number > @backup_number and Storage.get(:local, key) is some(text) {
      // The tab that saved it was closed before it had made the backup.
      backups.back_up("{key}/saved", @stored.number, text, 1)
    }
  }

  pub fn read_again() { slot.read_again() }

  // Edits the newest ledger, and saves it if that has changed anything.
  pub fn change<R: Owned>(make_change: pure fn(edit Ledger) -> R) -> R {
    slot.read_again()
    var ledger = copy @value
    answer = make_change(edit ledger)
    if ledger != @value { write(ledger) }
    answer
  }

  // Once a slot has saved, a tab of an earlier release refuses any text that it wouldn't have
  // written itself, and those releases don't agree. So the slot only gets a ledger that can't be
  // saved, which it holds for this visit, with a notice.
  fn write(ledger: Ledger) {
    // Going by the clock puts this ahead even of a backup that couldn't be read.
    number = max(max(@stored.number, @backup_number) + 1, Clock.now().ms())
    whole = with_duplicate(ledger, number)
    (found, text) = (Storage.get(:local, key), text_for(whole))
    is_saved = (not @is_unreadable or Storage.set(:local, "{key}.unread", found))
      and Storage.set(:local, key, text)
    if not is_saved { return slot.set(whole) }

    backups.back_up("{key}/saved", number, text, 1)
    slot.read_again()
  }
}
