// A ledger as it's stored. Tabs of earlier releases save over it too, and they throw away an heir's
// other drafts. So it carries a duplicate of itself, in a note that they keep without reading.
import json { Json }
import ./ledger { Ledger }

data Duplicate { ledger: Ledger }
Duplicate is Json { is_saved = true }

// `written` is the ledger as this release last saved it. `current` also has whatever earlier ones
// have done since.
pub data Stored { written: Ledger, current: Ledger }

pub fn Stored.new(found: Ledger) -> Stored {
  duplicate = json.try_decode<Duplicate>(found.note() else "") else Duplicate { ledger: Ledger() }
  Stored { written: duplicate.ledger, current: found.unsealed(duplicate.ledger) }
}

pub fn with_duplicate(ledger: Ledger) -> Ledger { ledger.sealed(json.encode(Duplicate { ledger })) }

// Leaves out an empty list of founded families, which a tab from before there were any would
// refuse.
pub fn text_for(ledger: Ledger) -> Text {
  text = json.encode(ledger)
  if text.strip_suffix(`,"founded":[]}`) is some(rest) { rest + "}" } else { text }
}
