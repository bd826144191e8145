// After a crash, a backup has saves that the storage has lost. But a tab of an earlier release may
// have changed what's stored, and knows nothing of the backup. This merges its changes into the
// backup's ledger, one name, run of lives or draft at a time. Which side wins is only tested.
part of ledger

// The stored ledger, or one thing in it, at three moments. Only an earlier release can have made
// them differ.
pub data Versions<T> {
  // As this release left it, in the last of its saves that outlasted the crash.
  base: T,
  // As it was when the first of the lost saves wrote over it.
  overwritten: T,
  // As it's stored now.
  current: T,
}

fn Versions.map<T, U>(self, pick: fn(T) -> U) -> Versions<U> {
  Versions { base: pick(@base), overwritten: pick(@overwritten), current: pick(@current) }
}

// The earlier release wins where it has made a change that the lost saves can't have known of.
// If it had changed the same thing before them, there's no telling which came last, and the backup
// stands.
fn is_newer<T: Equal>(versions: Versions<T>) -> Bool {
  versions.current != versions.base and versions.overwritten == versions.base
}

fn begins_with(works: [Work], first: [Work]) -> Bool {
  first.size <= works.size and works[..first.size] == first
}

// Whether the earlier release's lives take the place of the backup's. They go by the same rule,
// except where one side has only added to the other's.
fn stored_lives_win(lives: Versions<List<Work>>, backed_up: [Work]) -> Bool {
  Versions { base, overwritten, current } = lives
  if current == base { return false }

  // It has gone on past all that the lost saves knew of, so nothing of theirs is lost.
  goes_further = current != overwritten and begins_with(current, overwritten)
  if goes_further and begins_with(current, backed_up) { return true }

  // It has only given some of the lost lives again, which mustn't cost the later ones.
  if begins_with(current, base) and begins_with(backed_up, current) { return false }

  is_newer(lives)
}

// `self` is the backup's ledger.
pub fn Ledger.merge(edit self, stored: Versions<Ledger>) {
  bench = stored.map(it => it.family)
  for (stored_key, key) in @merge_families(stored) {
    if key is :founded(place) and not @has_family_at(place) { continue }
    if is_newer(bench) and bench.current == stored_key { @family = key }
    @merge_lives(key, stored.map(it => it.works.get(stored_key.text()) else []))
    @merge_drafts(key, stored.map(it => it.drafts_by_run(stored_key)))
  }
}

// Repeats the earlier release's foundings, corrections and forgettings. Gives each family's key in
// what's stored and its key here, which differ if both sides have added families.
fn Ledger.merge_families(edit self, stored: Versions<Ledger>) -> List<(Key, Key)> {
  var keys: List<(Key, Key)> = [Key.ashdown, :marrable, :quill, :penhallow].map(it => (it, it))
  for place, entry in stored.current.founded {
    entries = stored.map(it => copy it.founded.get(place))
    if entries.base is not none {
      if is_newer(entries) { @correct_or_forget(place, entry) }
      keys.push((:founded(place), :founded(place)))
    } else if entry is some(founding) {
      // If the lost saves had this family, they may have forgotten it or changed its names.
      was_known = entries.overwritten is some(some(it)) and it.solution == founding.solution
      if not was_known and not @has(founding.family) { @founded.push(founding) }
      keys.push((:founded(place), @key_of(founding.family) else continue))
    }
  }

  keys
}

fn Ledger.has_family_at(self, place: Size) -> Bool { @founded.get(place) is some(some(_)) }

// A family that the backup has forgotten stays forgotten, and none is made another's twin.
fn Ledger.correct_or_forget(edit self, place: Size, entry: Founding?) {
  if not @has_family_at(place) { return }
  founding = entry else return @remove(place)
  if not @has(founding.family) { @founded[place] = founding }
}

fn Ledger.merge_lives(edit self, key: Key, lives: Versions<List<Work>>) {
  if stored_lives_win(lives, @works.get(key.text()) else []) { @works[key.text()] = lives.current }
}

// One family's drafts, each under the run of work before it.
fn Ledger.drafts_by_run(self, key: Key) -> Map<List<Work>, Work> {
  Map.of(@drafts.filter(it => it.family == key), it => (it.after, it.work))
}

fn Ledger.merge_drafts(edit self, key: Key, drafts: Versions<Map<List<Work>, Work>>) {
  for run in drafts.base.keys() + drafts.current.keys() {
    draft = drafts.map(it => copy it.get(run))
    if is_newer(draft) { @put_draft(key, run, draft.current) }
  }
}
