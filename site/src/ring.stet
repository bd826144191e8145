// The band and its inscription, and the two ways in which a goldsmith can resize it.
import json { Json }
import ./words { Word }

// The distance round the inside of a band, in millimetres.
pub type Girth = Int where 34 <= it <= 56

// A word on the band. `generation` is 0 for the wedding and 1 for the first heir, and `place` is
// the word's position among those that were engraved with it.
pub data Engraving { word: Word, generation: Int, place: Int }

// The list has to start somewhere, but the circle doesn't: the last word is followed by the first.
pub type Ring { pub readonly girth: Girth, pub readonly inscription: List<Engraving> }
  // The inscription always fits the band.
  claim @inscription.sum(it => it.word.width()) <= @girth

// A cut takes out `count` words, going clockwise from the one at `from`. An engraving goes in the
// joint before the word at `joint`.
pub type Work = cut(from: Size, count: Size) | engrave(joint: Size, words: List<Word>)
pub Work is Json

pub type Refusal = wrong_tool | no_such_place | nothing_done | too_long(excess: Int)

pub fn width_of(inscription: [Engraving]) -> Int { inscription.sum(it => it.word.width()) }

// Goes once round a circle, beginning at `start`.
pub fn round_from<T: Copy>(circle: [T], start: Size) -> List<T> {
  require start <= circle.size

  circle[start..] + circle[..start]
}

fn engraved(words: [Word], generation: Int) -> List<Engraving> {
  claim result.map(it => it.word) == words
  claim result.sum(it => it.word.width()) == words.sum(word => word.width())
  claim every place, it in result { it.generation == generation and it.place == place }

  var engravings = List<Engraving>()
  for place, word in words { engravings.push(Engraving { word, generation, place }) }
  engravings
}

pub fn Ring.new(girth: Girth, motto: [Word]) -> Ring {
  claim succeeds == (motto.sum(word => word.width()) <= girth)
  claim if succeeds {
    result.girth == girth and result.inscription.map(it => it.word) == motto
  }

  inscription = engraved(motto, 0)
  if width_of(inscription) > girth { fail Refusal.too_long(width_of(inscription) - girth) }
  Ring { girth, inscription }
}

// Whether the work names a place that's on this ring. A plain band has one joint.
pub fn Ring.has_place_for(self, work: Work) -> Bool {
  match work {
    :cut(from, count) => from < max(@inscription.size, 1) and count <= @inscription.size
    :engrave(joint, _) => joint < max(@inscription.size, 1)
  }
}

// What the inscription would be after the work, whether or not that would fit.
pub fn Ring.inscription_after(self, work: Work, generation: Int) -> List<Engraving> {
  require @has_place_for(work)

  match work {
    :cut(from, count) => round_from(@inscription, from)[count..]
    :engrave(joint, words) => round_from(@inscription, joint) + engraved(words, generation)
  }
}

// Says why the work won't bring the ring to this girth, or gives none if it will.
pub fn Ring.refusal(self, girth: Girth, work: Work) -> Refusal? {
  // Any work that changes a word and fits is accepted, wherever on the ring it's done.
  spec size = @inscription.size
  claim (result is none) == match work {
    :cut(from, count) => girth < @girth
      and if size == 0 {
        from == 0 and count == 0
      } else {
        from < size
          and 1 <= count <= size
          and (@inscription[from..] + @inscription[..from])[count..].sum(it => it.word.width())
            <= girth
      }
    :engrave(joint, words) => (joint < size or joint == 0)
      and words.size >= 1
      and @girth + words.sum(word => word.width()) <= girth
  }

  if not @has_place_for(work) { return :no_such_place }

  match work {
    :cut(from, count) => {
      if girth >= @girth { return :wrong_tool }
      if count == 0 and not @inscription.is_empty() { return :nothing_done }
      excess = width_of(round_from(@inscription, from)[count..]) - girth
      if excess > 0 { return :too_long(excess) }
    }
    :engrave(_, words) => {
      if girth <= @girth { return :wrong_tool }
      if words.is_empty() { return :nothing_done }
      excess = words.sum(word => word.width()) - (girth - @girth)
      if excess > 0 { return :too_long(excess) }
    }
  }

  none
}

pub fn Ring.resized(self, girth: Girth, work: Work, generation: Int) -> Ring {
  claim succeeds == (@refusal(girth, work) is none)
  claim if succeeds { result.girth == girth }

  // Resizing always changes the words, unless a plain band is being made smaller.
  claim if succeeds and not @inscription.is_empty() { result.inscription.size != @inscription.size }

  // A smaller band loses one unbroken stretch, and the words after it follow on in their order.
  claim if succeeds and work is :cut(from, count) {
    girth < @girth
      and result.inscription.size == @inscription.size - count
      and follow_in_order(result.inscription, @inscription, from + count)
  }

  // A larger band keeps every word in its order, and the new ones fit in the gold that was added.
  claim if succeeds and work is :engrave(joint, words) {
    result.inscription.size == @inscription.size + words.size
      and follow_in_order(result.inscription[..@inscription.size], @inscription, joint)
      and result.inscription[@inscription.size..].map(it => it.word) == words
      and result.inscription[@inscription.size..].all(it => it.generation == generation)
      and words.sum(word => word.width()) <= girth - @girth
  }

  if @refusal(girth, work) is some(refusal) { fail refusal }

  // Opening the circle at a joint loses nothing, so the old words are as wide as they were.
  if work is :engrave(joint, _) {
    prove @inscription[..joint] + @inscription[joint..] == @inscription
  }

  Ring { girth, inscription: @inscription_after(work, generation) }
}

// Any ring can be made smaller, or larger by at least the width of "go".
pub proof fn can_always_be_resized(ring: Ring, girth: Girth) {
  claim if girth < ring.girth { ring.refusal(girth, :cut(0, ring.inscription.size)) is none }
  claim if girth >= ring.girth + 3 { ring.refusal(girth, :engrave(0, [:go])) is none }
}

// Whether `survivors` are what you'd meet by walking clockwise round `circle` from `start`.
spec fn follow_in_order(survivors: [Engraving], circle: [Engraving], start: Int) -> Bool {
  every i in 0..survivors.size { survivors[i] == circle[(start + i) % circle.size] }
}
