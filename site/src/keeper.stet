// Keeps a ledger in the browser, where tabs of earlier releases may be saving it too.
import storage
import ./ledger { Ledger }
import ./stored { Stored, text_for, with_duplicate }

// `slot` has the ledger that's under `key`.
pub helper keeper(key: Str, slot: storage.slot<Ledger>) {
  live stored = Stored(slot.value)
  pub live value = @stored.current
  pub live is_unreadable = slot.is_unreadable

  pub fn read_again() { slot.read_again() }

  // Edits the newest ledger, and saves it if that has changed anything.
  pub fn change<R: Owned>(make_change: pure fn(edit Ledger) -> R) -> R {
    slot.read_again()
    var ledger = copy @value
    answer = make_change(edit ledger)
    if ledger != @value { write(with_duplicate(ledger)) }
    answer
  }

  // Once a slot has saved, a tab of an earlier release refuses any text that it wouldn't have
  // written itself, and those releases don't agree. So the slot only gets a ledger that can't be
  // saved, which it holds for this visit, with a notice.
  fn write(ledger: Ledger) {
    found = Storage.get(:local, key)
    is_saved = (not @is_unreadable or Storage.set(:local, "{key}.unread", found))
      and Storage.set(:local, key, text_for(ledger))
    if is_saved { slot.read_again() } else { slot.set(ledger) }
  }
}
