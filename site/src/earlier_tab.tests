// What a tab of an earlier release does with what's saved. These types are copied from those
// releases, so never bring them up to date. slow/earlier_releases.mjs runs the real ones.
import json { Json }
import test_tabs { BrowserTab }
import ./charter { Founding }
import ./ring { Work }

pub type OldKey = ashdown | marrable | quill | penhallow | founded(Size)
pub data OldDraft { family: OldKey, after: List<Work>, work: Work }

// As dfaf031 has it, which was before founded families.
pub data LedgerOfFour {
  family: OldKey = :ashdown,
  works: Map<Text, List<Work>> = Map(),
  drafts: List<OldDraft> = [],
}

pub LedgerOfFour is Json

// As 8bccdc6 has it, which was before an heir had several drafts.
pub data OldLedger {
  family: OldKey = :ashdown,
  works: Map<Text, List<Work>> = Map(),
  drafts: List<OldDraft> = [],
  founded: List<Founding?> = [],
}

pub OldLedger is Json

// An earlier release won't save over a field that it doesn't know.
pub fn expect_earlier_tabs_can_save(tab: BrowserTab) {
  if tab.stored(:local, "ledger") is some(text) {
    ledger = json.decode_strict<LedgerOfFour>(text)
    expect ledger.family is not :founded(_)
    expect ledger.drafts.all(it => it.family is not :founded(_))
  }

  if tab.stored(:local, "founded") is some(text) { _ = json.decode_strict<OldLedger>(text) }
}

fn OldLedger.name_at_bench(self) -> Text {
  match @family {
    :ashdown => "ashdown"
    :marrable => "marrable"
    :quill => "quill"
    :penhallow => "penhallow"
    :founded(place) => "{place}"
  }
}

pub fn OldLedger.lives(self) -> List<Work> { @works.get(@name_at_bench()) else [] }

// It keeps just one draft for each heir.
pub fn OldLedger.draft(edit self, work: Work) {
  (family, after) = (@family, @lives())
  @drafts.retain(it => it.family != family or it.after.size != after.size)
  @drafts.push(OldDraft { family, after, work })
}

pub fn OldLedger.give(edit self, work: Work) {
  @draft(work)
  @works[@name_at_bench()] = @lives() + [work]
}

pub fn OldLedger.take_back(edit self) {
  var lives = @lives()
  work = lives.pop() else panic("nobody has had the ring")
  @works[@name_at_bench()] = lives
  @draft(work)
}

pub fn OldLedger.begin_again(edit self) {
  (family, name) = (@family, @name_at_bench())
  @works.retain((it, _) => it != name)
  @drafts.retain(it => it.family != family)
}

// Saves a change as a tab of 8bccdc6 would.
pub fn in_earlier_tab(
  tab: BrowserTab,
  key: Str,
  change: fn(edit OldLedger),
  is_heard: Bool = true,
) {
  var ledger = json.decode<OldLedger>(tab.stored(:local, key) else "\{}")
  change(edit ledger)
  tab.store(:local, key, json.encode(ledger), is_heard: is_heard)
}
