// Work that's still on the bench, and what each touch of a tool does to it. A draft is always at
// a place that's on the ring, but it may not fit yet.
import ./families { Heir }
import ./ring { Engraving, Refusal, Ring, Work }
import ./words { Word }

pub type Draft { pub readonly ring: Ring, pub readonly heir: Heir, pub readonly work: Work }
  claim @ring.has_place_for(@work)

pub fn Draft.new(ring: Ring, heir: Heir) -> Draft {
  Draft { ring, heir, work: if heir.girth < ring.girth { :cut(0, 0) } else { :engrave(0, []) } }
}

pub fn Draft.inscription(self) -> List<Engraving> {
  @ring.inscription_after(@work, @heir.generation)
}

pub fn Draft.refusal(self) -> Refusal? { @ring.refusal(@heir.girth, @work) }

pub fn Draft.lay_out(edit self, work: Work) {
  if @ring.has_place_for(work) { @work = work }
}

pub fn Draft.is_untouched(self) -> Bool { @work is :cut(_, 0) | :engrave(_, []) }

// Whether the word at this position is in the stretch that's to be cut.
pub fn Draft.is_sawn(self, position: Size) -> Bool {
  :cut(from, count) = @work else return false
  count > 0 and (position - from).floor_mod(@ring.inscription.size) < count
}

// Touching a word beside the stretch lengthens it, and touching one of its ends spares that word.
// Any other word begins a new stretch, since there's only ever one.
pub fn Draft.saw(edit self, position: Size) {
  :cut(from, count) = @work else return
  size = @ring.inscription.size
  if position >= size { return }

  offset = (position - from).floor_mod(size)
  @work = if count == 0 {
    :cut(position, 1)
  } else if offset == count - 1 {
    :cut(from, count - 1)
  } else if offset == 0 {
    :cut((from + 1) % size, count - 1)
  } else if offset == count {
    :cut(from, count + 1)
  } else if offset == size - 1 {
    :cut(position, count + 1)
  } else {
    :cut(position, 1)
  }
}

pub fn Draft.added_gold(self) -> Int { @heir.girth - @ring.girth }

// How much of the added gold is still bare.
pub fn Draft.room(self) -> Int {
  :engrave(_, words) = @work else return 0
  @added_gold() - words.sum(word => word.width())
}

pub fn Draft.open_at(edit self, joint: Size) {
  :engrave(_, words) = @work else return
  if joint < @ring.inscription.size { @work = :engrave(joint, words) }
}

// Adds a word after the others in the new gold, if there's room.
pub fn Draft.punch(edit self, word: Word) {
  :engrave(joint, words) = @work else return
  if word.width() <= @room() { @work = :engrave(joint, words + [word]) }
}

pub fn Draft.rub_out(edit self, place: Size) {
  :engrave(joint, words) = @work else return
  if place < words.size { @work = :engrave(joint, words[..place] + words[place + 1..]) }
}
