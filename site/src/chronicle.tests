import ./families { ashdowns, marrables, penhallows, quills, the_four }
import ./grammar { punctuated }
import ./plain_game { random_game }
import ./samples { sample_family }
import ./solutions { solution }
import ./story { origin_of }

test "every family can have all eighteen choices turn out well" {
  family = each(the_four)
  chronicle = Chronicle(family, solution(family))
  expect chronicle.blessings() == 18 and chronicle.next_heir() is none
}

test "cutting one word sends a timid heir away from home" {
  life = Chronicle(ashdowns, [:cut(2, 1)]).chapters[0].life
  expect life.reading.map(it => punctuated(it.clauses)) == "Leave home; keep gold; trust love."
  expect Matter.all.map(matter => life.decision(matter).course) == [:marry, :save, :leave]
}

test "a choice turns out well by luck too, when an heir's nature happens to be right" {
  // With no words left, Ada refuses, saves and stays. Only the saving is wise.
  expect Chronicle(ashdowns, [:cut(0, 7)]).blessings() == 1
}

test "a chronicle stops at the first work that's refused, and at the last heir" {
  expect Chronicle(ashdowns, [:cut(2, 1), :cut(0, 1), :engrave(0, [:go])]).chapters.size == 1
  expect Chronicle(ashdowns, solution(ashdowns) + [Work.cut(0, 1)]).chapters.size == 6
}

test "any saved work gives a chronicle" (pick: u32, works: List<Work>) {
  family = sample_family(pick)
  chronicle = Chronicle(family, works)
  expect chronicle.works() == works[..chronicle.chapters.size]
}

test "each family's first heir is handed the wedding ring, and the rest follow in turn" {
  (family, girth, motto, names) = each(
    (ashdowns, 42, "trust love never leave home keep gold", "Ada Jasper Lettie Walter Joan Robin"),
    (
      marrables,
      41,
      "keep family and love never follow luck",
      "Kitty Edmund Flora Cecil Maureen Theo",
    ),
    (
      quills,
      46,
      "fear not love travel but never spend gold",
      "Honora Fintan Agnes Lorcan Nuala Declan",
    ),
    (
      penhallows,
      38,
      "love never lies seek home not gold",
      "Loveday Silas Tamsin Arthur Morwenna Jory",
    ),
  )

  chapters = Chronicle(family, solution(family)).chapters
  expect chapters[0].before.girth == girth
  expect chapters[0].before.inscription.map(it => it.word.text).join(" ") == motto
  expect chapters.map(chapter => chapter.life.heir.name).join(" ") == names
  expect chapters.map(chapter => chapter.life.heir.year()) == [1818, 1849, 1883, 1921, 1958, 1997]
}

test "a whole chronicle agrees with the plain game" (pick: u32, seed: u64) {
  family = sample_family(pick)
  turns = random_game(family, seed)
  chronicle = Chronicle(family, turns.map(turn => turn.work))
  expect chronicle.chapters.size == 6
  for i, turn in turns {
    life = chronicle.chapters[i].life
    origin = origin_of(life.heir, chronicle)
    expect (life.circle, origin.town, origin.kinship) == (turn.after, turn.town, turn.kinship)
    expect life.reading.map(it => punctuated(it.clauses)) == turn.sentence.map(it => it.printed())
    for matter in Matter.all {
      expect life.decision(matter).course == turn.courses[Int(matter)]
      expect life.decision(matter).credit.map(it => it.text()) == turn.credit(matter)
    }
  }

  expect chronicle.blessings() == turns.sum(turn => Matter.all.count(it => turn.goes_well(it)))
  expect chronicle.credits()
    == turns.sum(turn => Matter.all.count(it => turn.credit(it) is not none))
}

test "the words that outlast any number of heirs are still in their circular order" (
  pick: u32,
  seed: u64,
) {
  family = sample_family(pick)
  chapters = Chronicle(family, random_game(family, seed).map(turn => turn.work)).chapters
  for i, earlier in chapters {
    for later in chapters[i..] {
      // The bench tells one word from another by its engraving, so no two may be alike.
      survivors = later.ring.inscription
      expect Set.of(survivors).size == survivors.size

      // Going once round, their old positions only ever drop back at one place.
      was = survivors.filter_map(it => earlier.before.inscription.find(it))
      expect List.filled_by(was.size, at => was[at] > was[(at + 1) % was.size]).count(it => it) <= 1
      expect was.size == survivors.count(it => it.generation <= i)
    }
  }
}

test "what's left of the motto is the wedding's own words, and none that were added" (
  pick: u32,
  seed: u64,
  served: u8,
) {
  family = sample_family(pick)
  chronicle = Chronicle(family, random_game(family, seed).map(turn => turn.work)[..served % 7])
  left = family.wedding_ring().inscription.filter(it => chronicle.ring().inscription.has(it))
  expect chronicle.first_words_left() == left.map(it => it.word)
}

test "the random games have heirs who find advice and heirs who don't, and long rings and bare ones" {
  turns = List.filled_by(100, seed => random_game(the_four[seed % 4], u64(seed))).flat_map(it => it)
  expect turns.count(turn => turn.sentence is not none) >= 300
  expect turns.count(turn => turn.sentence is none) >= 30
  expect turns.any(turn => turn.after.size >= 10) and turns.any(turn => turn.before.is_empty())
}
