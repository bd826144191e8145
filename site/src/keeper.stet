// Keeps a ledger in the browser's storage, where three things could lose work.
//
// 1. Another tab may have saved. So before each save, a tab hears the others and reads again.
//
// 2. A crash may take the storage back by a minute, though it spares files. So each save has a
//    number, and its text is copied to a file, which is its *backup* (backups.stet). If the newest
//    backup has a higher number than what's stored, saves have been lost, and it's restored.
//
// 3. A tab may still be running an *earlier release*, from before there were numbers or backups.
//    The rest is only there for such tabs, except that the duplicate carries the save's number.
//    - What's stored has a *duplicate* of itself in a *note*, and a *seal* on each family's drafts.
//      They show what such a tab has changed, and bring back drafts that it drops (stored.stet).
//    - A save over such a tab's changes also backs up the text that it has *overwritten*. After a
//      crash, that tells the changes which the lost saves knew of from those that are still to be
//      merged in (merge.stet).
//
// A save over text that can't be read backs that up too, and first sets it aside under another key.
import json
import storage
import ./backups { Backup, backups_in, overwritten_folder, saved_folder }
import ./ledger { Ledger, Stored, Versions, text_for }

// While a tab is busy, its storage stays as it was, and other tabs' saves wait in a queue. This
// lets the browser have turns until three in a row are short, by when the queue is empty. The
// allowance grows, so that it ends even where every turn is long, as in a hidden tab.
action listen() {
  skip if running

  var short_turns = 0, allowance = 10ms
  while short_turns < 3 {
    start = Clock.monotonic()
    await sleep(0ms)
    if Clock.monotonic() - start <= allowance {
      short_turns += 1
    } else {
      (short_turns, allowance) = (0, allowance * 2)
    }
  }
}

// Every save comes straight after this, with no slow work between. Those that wait together go on
// in the order that they came.
pub fn hear_other_tabs() {
  listen()
  await until not listen.running
}

fn ledger_in(text: Text?) -> Ledger? { Stored(try json.try_decode<Ledger>(try text)).current }

// `slot` has the ledger that's under `key`.
pub helper keeper(key: Str, slot: storage.slot<Ledger>) {
  live stored = Stored(slot.value)
  pub live value = @stored.current
  pub live is_unreadable = slot.is_unreadable

  // What was stored when it was last compared with the backup.
  var compared: Stored? = none

  // A save has to wait for this, or it would hide what a crash has taken. A busy tab of an earlier
  // release can undo saves too, so each of its changes gets the same check.
  pub live is_recovered = @compared is some(it) and (it == @stored or not @stored.is_amended())

  // The newest backup's, when they were last looked at.
  var backup_number = 0

  pub fn read_again() { slot.read_again() }

  // Edits the ledger as it was last read, and saves it if that has changed anything.
  pub fn change<R: Owned>(make_change: pure fn(edit Ledger) -> R) -> R {
    var ledger = copy @value
    answer = make_change(edit ledger)
    if ledger != @value { save(ledger) }
    answer
  }

  fn save(ledger: Ledger) {
    number = next_number()
    sealed = ledger.sealed(number)
    (text, overwritten) = (text_for(sealed), text_left_by_others())
    is_stored = set_aside_unreadable() and Storage.set(:local, key, text)
    if is_stored {
      if overwritten is some(it) { backups.back_up(overwritten_folder(key), number, it) }
      backups.back_up(saved_folder(key), number, text)
    }

    update_slot(sealed, is_stored)
  }

  // Going by the clock puts a save ahead even of a backup that couldn't be read.
  fn next_number() -> Int {
    max(max(@stored.number, @backup_number) + 1, Clock.now().ms())
  }

  // The stored text, unless it's as this release left it.
  fn text_left_by_others() -> Text? {
    if @stored.is_amended() or @is_unreadable { Storage.get(:local, key) } else { none }
  }

  // Returns false if there's text that can't be read, and no room to keep it.
  fn set_aside_unreadable() -> Bool {
    not @is_unreadable or Storage.set(:local, "{key}.unread", Storage.get(:local, key))
  }

  // Once a slot has saved, a tab of an earlier release refuses any text that it wouldn't have
  // written itself, and those releases don't agree. So the slot mostly just reads. It's given a
  // ledger that couldn't be stored, which it holds for this visit, with a notice. It's also given
  // the next that could, since it won't let go of the first for one that it reads.
  fn update_slot(sealed: Ledger, is_stored: Bool) {
    if is_stored and not slot.has_failed { slot.read_again() } else { slot.set(sealed) }
  }

  task recover {
    run while not @is_recovered
    restart on @stored

    before = @stored
    await compare_with_backup()
    @compared = before
  }

  fn compare_with_backup() {
    newest = (await backups_in(saved_folder(key))).last()
    @backup_number = newest?.number else 0
    if newest is some(backup) and backup.number > @stored.number {
      await restore(backup)
    } else if @stored.number > @backup_number and Storage.get(:local, key) is some(text) {
      // The tab that saved it was closed before it had made the backup.
      backups.back_up(saved_folder(key), @stored.number, text)
    }
  }

  fn restore(backup: Backup) {
    stale = @stored
    var ledger = ledger_in(await Files.read_text(backup.file)) else return
    overwritten = await text_overwritten_since(stale.number)
    ledger.merge(Versions {
      base: stale.written,
      overwritten: ledger_in(overwritten) else stale.written,
      current: stale.current,
    })

    await hear_other_tabs()
    slot.read_again()

    // Text that can't be read is newer than the backup, unless the lost saves had set it aside.
    is_newly_unreadable = @is_unreadable and Storage.get(:local, key) != overwritten
    if @stored == stale and not is_newly_unreadable { save(ledger) }
  }

  // The first text that was overwritten after the save with this number. Text that can't be read
  // has no number to count from, so then this gives the last.
  fn text_overwritten_since(number: Int) -> Text? {
    since = (await backups_in(overwritten_folder(key))).filter(it => it.number > number)
    backup = try if @is_unreadable { since.last() } else { since.first() }
    await Files.read_text(backup.file)
  }
}
