// The lives of a family's heirs, which follow from the work that was done on its ring.
import ./families { Family, Heir }
import ./grammar { is_sentence }
import ./meaning { advice_of }
import ./reading { Decision, Reading }
import ./ring { Engraving, Ring, Work }
import ./words { Matter, Word }

// What an heir makes of an inscription. The bench's forecast and the chronicle both come from here.
pub type Life {
  pub readonly heir: Heir,
  pub readonly circle: List<Word>,
  pub readonly reading: Reading?,
}
  // The heir's reading is a sentence that goes once round the circle, unless there's no such thing.
  claim if @reading is some(chosen) {
    chosen.is_of(@circle)
  } else {
    every start in 0..@circle.size { not is_sentence(@circle[start..] + @circle[..start]) }
  }
  // It's the one that their own temperament chooses.
  claim @reading == @heir.temperament.read(@circle)

pub fn Life.new(heir: Heir, inscription: [Engraving]) -> Life {
  claim result.heir == heir and result.circle == inscription.map(it => it.word)

  circle = inscription.map(it => it.word)
  Life { heir, circle, reading: heir.temperament.read(circle) }
}

pub fn Life.decision(self, matter: Matter) -> Decision {
  claim if result.credit is some(clause) {
    @reading is some(chosen)
      and chosen.clauses.has(clause)
      and advice_of(clause, matter) == result.course
      and chosen.clauses.first_where(it => advice_of(it, matter) is not none) == clause
  }

  claim if result.credit is none {
    result.course == @heir.temperament.leaning(matter)
      and if @reading is some(chosen) {
        every clause in chosen.clauses { advice_of(clause, matter) is none }
      }
  }

  @heir.temperament.decide(@reading, matter)
}

pub fn Life.goes_well(self, matter: Matter) -> Bool {
  @decision(matter).course == @heir.best_course(matter)
}

pub fn Life.blessings(self) -> Int { Matter.all.count(matter => @goes_well(matter)) }

// One heir's time with the ring. `before` is the ring as it came to the shop.
pub type Chapter {
  pub readonly before: Ring,
  pub readonly work: Work,
  pub readonly ring: Ring,
  pub readonly life: Life,
}
  // Nothing changes the words but work that `Ring.resized` accepts.
  claim @before.refusal(@ring.girth, @work) is none
  claim @ring.inscription == @before.inscription_after(@work, @life.heir.generation)
  // The ring fits the heir, and it's that ring which they read.
  claim @ring.girth == @life.heir.girth
  claim @life.circle == @ring.inscription.map(it => it.word)

pub fn Chapter.new(before: Ring, work: Work, heir: Heir) -> Chapter {
  claim succeeds == (before.refusal(heir.girth, work) is none)
  claim if succeeds {
    result.before == before and result.work == work and result.life.heir == heir
  }

  ring = before.resized(heir.girth, work, heir.generation)
  Chapter { before, work, ring, life: Life(heir, ring.inscription) }
}

pub type Chronicle { pub readonly family: Family, pub readonly chapters: List<Chapter> }
  // The first heir is handed the family's wedding ring, and each other the one that the last wore.
  claim if @chapters.first() is some(first) { first.before == @family.wedding_ring() }
  claim every i in 1..@chapters.size { @chapters[i].before == @chapters[i - 1].ring }
  // The family's heirs have it in turn. Nobody is skipped, and nobody has it twice.
  claim @chapters.size <= @family.heirs.size
  claim every i, chapter in @chapters { chapter.life.heir == @family.heirs[i] }

// Saved work may have been tampered with, so the chronicle stops at the first that's refused.
pub fn Chronicle.new(family: Family, works: [Work]) -> Chronicle {
  claim result.family == family
  claim result.chapters.size <= works.size and result.works() == works[..result.chapters.size]

  // No good work is lost.
  claim if works.get(result.chapters.size) is some(work) and result.next_heir() is some(heir) {
    result.ring().refusal(heir.girth, work) is not none
  }

  var chronicle = Chronicle { family, chapters: [] }
  for work in works {
    heir = chronicle.next_heir() else break
    chronicle.chapters.push(Chapter(chronicle.ring(), work, heir) catch _ { break })
  }

  chronicle
}

// Every ring, reading and decision is the same, whatever the family is called.
pub proof fn names_change_no_life(family: Family, renamed: Family, works: [Work]) {
  require renamed.is_same_line_as(family)
  claim if Chronicle(renamed, works) returns one and Chronicle(family, works) returns other {
    one.chapters == other.chapters
  }

  if Chronicle(renamed, works) returns one and Chronicle(family, works) returns other {
    shared = min(one.chapters.size, other.chapters.size)
    same_work_same_lives(one, other, shared)

    // Neither can be the longer, since the other would have accepted its next work too.
    prove if shared < one.chapters.size {
      one.chapters[shared].work == works[shared] and one.chapters[shared].before == other.ring()
    }

    prove if shared < other.chapters.size {
      other.chapters[shared].work == works[shared] and other.chapters[shared].before == one.ring()
    }
  }
}

// Each life follows from the one before it and its work.
proof fn same_work_same_lives(one: Chronicle, other: Chronicle, count: Int) {
  require one.family.is_same_line_as(other.family)
  require 0 <= count <= min(one.chapters.size, other.chapters.size)
  require every i in 0..count { one.chapters[i].work == other.chapters[i].work }
  claim every i in 0..count { one.chapters[i] == other.chapters[i] }

  if count > 0 { same_work_same_lives(one, other, count - 1) }
}

// The ring as it stands, which is the one that the next heir will be handed.
pub fn Chronicle.ring(self) -> Ring {
  // No earlier work can leave the goldsmith stuck, with any heir of any family.
  claim if @next_heir() is some(heir) {
    result.refusal(heir.girth, :cut(0, result.inscription.size)) is none
      or result.refusal(heir.girth, :engrave(0, [:go])) is none
  }

  if @chapters.last() is some(chapter) { chapter.ring } else { @family.wedding_ring() }
}

pub fn Chronicle.next_heir(self) -> Heir? { @family.heirs.get(@chapters.size) }

pub fn Chronicle.works(self) -> List<Work> { @chapters.map(chapter => chapter.work) }

// The words of the wedding motto that are still on the ring, in the motto's order.
pub fn Chronicle.first_words_left(self) -> List<Word> {
  left = @ring().inscription.filter(it => it.generation == 0)
  left.sorted_by(it => it.place).map(it => it.word)
}

pub fn Chronicle.choices(self) -> Int { @chapters.size * Matter.all.size }

// How many choices the ring is credited with.
pub fn Chronicle.credits(self) -> Int {
  @chapters.sum(
    chapter => Matter.all.count(matter => chapter.life.decision(matter).credit is not none)
  )
}

// How many choices have turned out well.
pub fn Chronicle.blessings(self) -> Int { @chapters.sum(chapter => chapter.life.blessings()) }
