// A ledger as it's stored. That it reads back with all of its work is only tested.
//
// Tabs of earlier releases save over it too. They keep just one draft for each heir, and they won't
// save over a field that they don't know. So three things are tucked into the fields that they do:
// - The *duplicate* is a copy of the ledger as this release saved it, with that save's number.
//   Comparing the two shows what such a tab has changed, and which drafts it has thrown away.
// - The *note* holds the duplicate's text. It's a name in `works` that's no family's, so such a tab
//   keeps it without reading it.
// - A *seal* is a draft for a family's seventh heir, which such a tab only removes along with all
//   of the family's drafts. So if it has gone, they were meant to go, and aren't put back.
part of ledger

// Each save has a higher number than the one before.
data Duplicate { number: Int, ledger: Ledger }
Duplicate is Json { is_saved = true }

const note_lead = "note: "

fn Ledger.note(self) -> Text? {
  @works.keys().filter_map(name => name.strip_prefix(note_lead).map(it => Text(it))).first()
}

fn seal_of(family: Key) -> SavedDraft {
  SavedDraft { family, after: List.filled(6, :cut(0, 0)), work: :cut(0, 0) }
}

// The ledger with its duplicate in a note, and with a seal for each family that has drafts.
pub fn Ledger.sealed(self, number: Int) -> Ledger {
  var ledger = copy self
  ledger.works[note_lead + json.encode(Duplicate { number, ledger: self })] = []
  for family in Set.of(@drafts.map(it => it.family)) { ledger.drafts.push(seal_of(family)) }
  ledger
}

// Takes off the note and the seals, and puts back the drafts that an earlier release has thrown
// away since this was `written`.
fn Ledger.unsealed(self, written: Ledger) -> Ledger {
  claim result.family == @family and result.founded == @founded

  sealed = Set.of(@drafts.filter(it => it == seal_of(it.family)).map(it => it.family))
  var ledger = Ledger { ..self, drafts: written.drafts.filter(it => sealed.has(it.family)) }
  ledger.works.retain((name, _) => not name.starts_with(note_lead))
  known = Set.of(ledger.drafts + sealed.keys().map(seal_of))
  for it in @drafts {
    if not known.has(it) { ledger.put_draft(it.family, it.after, copy it.work) }
  }

  ledger
}

// `written` is the ledger as this release saved it, in the save with that number, or else it's
// empty and the number is 0. `current` also has whatever earlier releases have done since.
pub data Stored { number: Int, written: Ledger, current: Ledger }

pub fn Stored.new(sealed: Ledger) -> Stored {
  duplicate = json.try_decode<Duplicate>(sealed.note() else "")
  written = duplicate?.ledger else Ledger()
  Stored { number: duplicate?.number else 0, written, current: sealed.unsealed(written) }
}

// Whether an earlier release has changed the ledger since this one saved it.
pub fn Stored.is_amended(self) -> Bool { @current != @written }

// Leaves out an empty list of founded families, which a tab from before there were any would
// refuse.
pub fn text_for(ledger: Ledger) -> Text {
  text = json.encode(ledger)
  if text.strip_suffix(`,"founded":[]}`) is some(rest) { rest + "}" } else { text }
}
