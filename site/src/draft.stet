// Work that's still on the bench, and what each touch of a tool does to it. A draft is always at
// a place that's on the ring, but a cut may not be long enough yet.
import ./families { Heir }
import ./ring { Engraving, Refusal, Ring, Work }
import ./words { Word }

pub type Draft { pub readonly ring: Ring, pub readonly heir: Heir, pub readonly work: Work }
  claim @ring.has_place_for(@work)
  // Only a ring that has to shrink is cut, and new words stay within the added gold.
  claim (@work is :cut(_, _)) == (@heir.girth < @ring.girth)
  claim if @work is :engrave(_, words) {
    @ring.girth + words.sum(word => word.width()) <= @heir.girth
  }

pub fn Draft.new(ring: Ring, heir: Heir) -> Draft {
  Draft { ring, heir, work: if heir.girth < ring.girth { :cut(0, 0) } else { :engrave(0, []) } }
}

pub fn Draft.inscription(self) -> List<Engraving> {
  // The forecast is made from the very words that the heir would be given.
  claim if @refusal() is none {
    result == @ring.resized(@heir.girth, @work, @heir.generation).inscription
  }

  // Every word that isn't marked for the saw is kept, and every word that's kept was unmarked.
  claim every position, it in @ring.inscription { @is_sawn(position) or result.has(it) }
  claim if @work is :cut(_, _) {
    every kept in result {
      any position in 0..@ring.inscription.size {
        @ring.inscription[position] == kept and not @is_sawn(position)
      }
    }
  }

  @ring.inscription_after(@work, @heir.generation)
}

pub fn Draft.refusal(self) -> Refusal? { @ring.refusal(@heir.girth, @work) }

// A saved draft may have been tampered with, so work that the tools couldn't have done is ignored.
pub fn Draft.lay_out(edit self, work: Work) {
  claim @work == work or @work == old @work
  claim if @ring.refusal(@heir.girth, work) is none { @work == work }

  suits_the_gold = match work {
    :cut(_, _) => @added_gold() < 0
    :engrave(_, words) => words.sum(word => word.width()) <= @added_gold()
  }

  if suits_the_gold and @ring.has_place_for(work) { @work = work }
}

pub fn Draft.clear(edit self) { @work = Draft(@ring, @heir).work }

// How far the work on a bench has got. A joint that's been chosen shows on the ring, so it has to
// be saved, though there's no word yet for "Clear" to undo.
pub type Stage = empty | joint_chosen | words_changed

pub fn stage_of(work: Work) -> Stage {
  match work {
    :cut(_, 0) | :engrave(0, []) => :empty
    :engrave(_, []) => :joint_chosen
    else => :words_changed
  }
}

// Whether the word at this position is in the stretch that's to be cut.
pub fn Draft.is_sawn(self, position: Size) -> Bool {
  :cut(from, count) = @work else return false
  count > 0 and (position - from).floor_mod(@ring.inscription.size) < count
}

// Touching a word beside the stretch lengthens it, and touching one of its ends spares that word.
// Any other word begins a new stretch, since there's only ever one.
pub fn Draft.saw(edit self, position: Size) {
  claim @ring == old @ring and @heir == old @heir

  // No word is ever marked for the saw but by touching it.
  claim every other in 0..@ring.inscription.size {
    if @is_sawn(other) { other == position or (old self).is_sawn(other) }
  }

  claim if @work is :cut(_, _) and position < @ring.inscription.size {
    @is_sawn(position) or (old self).is_sawn(position)
  }

  :cut(from, count) = @work else return
  size = @ring.inscription.size
  if position >= size { return }

  offset = (position - from).floor_mod(size)
  @work = if count == 0 {
    :cut(position, 1)
  } else if offset == count - 1 {
    :cut(from, count - 1)
  } else if offset == 0 {
    :cut((from + 1) % size, count - 1)
  } else if offset == count {
    :cut(from, count + 1)
  } else if offset == size - 1 {
    :cut(position, count + 1)
  } else {
    :cut(position, 1)
  }
}

pub fn Draft.added_gold(self) -> Int { @heir.girth - @ring.girth }

// How much of the added gold is still bare.
pub fn Draft.room(self) -> Int {
  :engrave(_, words) = @work else return 0
  @added_gold() - words.sum(word => word.width())
}

pub fn Draft.open_at(edit self, joint: Size) {
  claim if old @work is :engrave(_, words) and joint < @ring.inscription.size {
    @work == :engrave(joint, words)
  }

  :engrave(_, words) = @work else return
  if joint < @ring.inscription.size { @work = :engrave(joint, words) }
}

// Adds a word after the others in the new gold, if there's room.
pub fn Draft.punch(edit self, word: Word) {
  claim if old @work is :engrave(joint, words) {
    fits = @ring.girth + words.sum(it => it.width()) + word.width() <= @heir.girth
    if fits {
      @work is :engrave(at, now) and at == joint and now == words + [word]
    } else {
      @work == old @work
    }
  }

  :engrave(joint, words) = @work else return
  if word.width() <= @room() { @work = :engrave(joint, words + [word]) }
}

pub fn Draft.rub_out(edit self, place: Size) {
  // Just that word goes, and the others stay in their order.
  claim if old @work is :engrave(joint, words) and place < words.size {
    @work is :engrave(at, left)
      and at == joint
      and left.size == words.size - 1
      and every i, word in left {
        word == words[if i < place { i } else { i + 1 }]
      }
  }

  :engrave(joint, words) = @work else return
  if place < words.size { @work = :engrave(joint, words[..place] + words[place + 1..]) }
}
