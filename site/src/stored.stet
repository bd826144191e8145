// A ledger as it's stored. Tabs of earlier releases save over it too, and they throw away an heir's
// other drafts. So it carries a duplicate of itself, in a note that they keep without reading.
import json { Json }
import ./ledger { Ledger }

// Each save has a higher number than the one before.
data Duplicate { number: Int, ledger: Ledger }
Duplicate is Json { is_saved = true }

// `written` is the ledger as this release saved it, in the save with that number, or else it's
// empty and the number is 0. `current` also has whatever earlier releases have done since.
pub data Stored { number: Int, written: Ledger, current: Ledger }

pub fn Stored.new(found: Ledger) -> Stored {
  duplicate = json.try_decode<Duplicate>(found.note() else "")
  written = duplicate?.ledger else Ledger()
  Stored { number: duplicate?.number else 0, written, current: found.unsealed(written) }
}

pub fn Stored.is_amended(self) -> Bool { @current != @written }

pub fn with_duplicate(ledger: Ledger, number: Int) -> Ledger {
  ledger.sealed(json.encode(Duplicate { number, ledger }))
}

// Leaves out an empty list of founded families, which a tab from before there were any would
// refuse.
pub fn text_for(ledger: Ledger) -> Text {
  text = json.encode(ledger)
  if text.strip_suffix(`,"founded":[]}`) is some(rest) { rest + "}" } else { text }
}
