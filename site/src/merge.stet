// Merging an earlier release's changes into a backup, after a crash. This is only tested.
part of ledger

fn begins_with(works: [Work], first: [Work]) -> Bool {
  first.size <= works.size and works[..first.size] == first
}

// An earlier release has turned `was` into `now`, without knowing of the saves that turned `was`
// into this ledger. This adds its changes, as the newer ones. But it may have made some before
// those saves, which then found the ledger as `seen`, and those changes aren't made again.
pub fn Ledger.take_in(edit self, was: Ledger, seen: Ledger, now: Ledger) {
  // Each family's key in `now` and its key here, which differ if both have added families.
  var keys: List<(Key, Key)> = [Key.ashdown, :marrable, :quill, :penhallow].map(it => (it, it))
  for place, entry in now.founded {
    if was.founded.get(place) is some(before) {
      if entry != before and seen.founded.get(place) is some(it) and it == before {
        @replace(place, entry)
      }

      keys.push((:founded(place), :founded(place)))
    } else if entry is some(founding) {
      is_seen = seen.founded.get(place) is some(some(it)) and it.solution == founding.solution
      if not is_seen and not @has(founding.family) { @founded.push(founding) }
      keys.push((:founded(place), @key_of(founding.family) else continue))
    }
  }

  for (key, own) in keys {
    if own is :founded(place) and @founded.get(place) is not some(some(_)) { continue }
    if now.family == key and key != was.family and seen.family == was.family { @family = own }
    @take_in_work(own, was.work_under(key), seen.work_under(key), now.work_under(key))
  }
}

// Corrects or forgets the family at this place, unless it's gone or would be another's twin.
fn Ledger.replace(edit self, place: Size, entry: Founding?) {
  if @founded.get(place) is not some(some(_)) { return }
  founding = entry else return @remove(place)
  if not @has(founding.family) { @founded[place] = founding }
}

// One family's lives, and its drafts by the run of work before each.
data FamilyWork { lives: List<Work>, drafts: Map<List<Work>, Work> }

fn Ledger.work_under(self, key: Key) -> FamilyWork {
  FamilyWork {
    lives: @works.get(key.text()) else [],
    drafts: Map.of(@drafts.filter(it => it.family == key), it => (it.after, it.work)),
  }
}

fn Ledger.take_in_work(edit self, key: Key, was: FamilyWork, seen: FamilyWork, now: FamilyWork) {
  own = @work_under(key).lives

  // Lives that have only been given again mustn't cost later ones, and lives that go further than
  // any that this ledger has had can't cost anything.
  is_retraced = begins_with(own, now.lives) and begins_with(now.lives, was.lives)
  goes_further =
    now.lives != seen.lives and begins_with(now.lives, seen.lives) and begins_with(now.lives, own)
  if now.lives != was.lives and (goes_further or (seen.lives == was.lives and not is_retraced)) {
    @works[key.text()] = now.lives
  }

  for run in was.drafts.keys() + now.drafts.keys() {
    (before, draft) = (copy was.drafts.get(run), copy now.drafts.get(run))
    if draft != before and seen.drafts.get(run) == before { @put_draft(key, run, draft) }
  }
}
