// Which side wins. earlier_releases.tests shows the page recovering.

// Each letter is one life, and the same letter is the same work.
fn lives(letters: Str) -> List<Work> { letters.bytes.map(letter => Work.cut(letter, 1)) }

fn ledger_with(letters: Str) -> Ledger {
  Ledger { works: Map.of([Key.ashdown], key => (key.text(), lives(letters))) }
}

fn merged_lives(base: Str, overwritten: Str, backup: Str, current: Str) -> List<Work> {
  var ledger = ledger_with(backup)
  ledger.merge(Versions { base, overwritten, current }.map(it => ledger_with(it)))
  ledger.works_of(ashdowns)
}

test merged_lives {
  // The earlier release has done nothing, or nothing since the lost saves.
  "a", "a", "abc", "a"     => lives("abc")
  "a", "ab", "", "ab"      => lives("")

  // It has gone another way since the crash, or begun again.
  "a", "a", "abc", "ax"    => lives("ax")
  "a", "a", "abc", ""      => lives("")

  // It has given a lost life again.
  "a", "a", "abc", "ab"    => lives("abc")

  // It changed the lives both before the lost saves and after them.
  "a", "ab", "abc", "abx"  => lives("abc")
  "a", "ab", "abc", "abcd" => lives("abcd")
}
