// Keeps a ledger in the browser, where tabs of earlier releases may be saving it too.
import json
import storage
import ./ledger { Ledger }

// `slot` has the ledger that's under `key`.
pub helper keeper(key: Str, slot: storage.slot<Ledger>) {
  pub live value = slot.value
  pub live is_unreadable = slot.is_unreadable

  pub fn read_again() { slot.read_again() }

  // Edits the newest ledger, and saves it if that has changed anything.
  pub fn change<R: Owned>(make_change: pure fn(edit Ledger) -> R) -> R {
    slot.read_again()
    var ledger = copy @value
    answer = make_change(edit ledger)
    if ledger != @value { write(ledger) }
    answer
  }

  // Once a slot has saved, a tab of an earlier release refuses any text that it wouldn't have
  // written itself, and those releases don't agree. So the slot only gets a ledger that can't be
  // saved, which it holds for this visit, with a notice.
  fn write(ledger: Ledger) {
    found = Storage.get(:local, key)
    is_saved = (not @is_unreadable or Storage.set(:local, "{key}.unread", found))
      and Storage.set(:local, key, as_written(ledger))
    if is_saved { slot.read_again() } else { slot.set(ledger) }
  }
}

// Leaves out an empty list of founded families, which a tab from before there were any would
// refuse.
fn as_written(ledger: Ledger) -> Text {
  text = json.encode(ledger)
  if text.strip_suffix(`,"founded":[]}`) is some(rest) { rest + "}" } else { text }
}
