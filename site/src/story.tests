import random
import ./families { ashdowns, marrables, penhallows, the_four }
import ./phrasebook { against, doing, matter_of }
import ./plain_reader { nature_of, random_circle, sentence_chosen, sentences_round }
import ./ring { Ring }
import ./samples { sample_family }
import ./solutions { solution }
import ./words { Course, words_of }

fn origins(family: Family) -> List<Text> {
  chronicle = Chronicle(family, solution(family))
  family.heirs.map(heir => {
    origin = origin_of(heir, chronicle)
    "{origin.kinship}, {origin.town}"
  })
}

test "the ring follows a married heir abroad, and comes back from an unmarried one" {
  // Silas leaves for Halifax but never marries, so his niece is still in Edinburgh.
  expect origins(penhallows) == [
    "daughter of Jenifer and Digory, Fowey",
    "son of Loveday, Edinburgh",
    "niece of Silas, Edinburgh",
    "son of Tamsin, Zürich",
    "daughter of Arthur, Zürich",
    "nephew of Morwenna, Zürich",
  ]
}

test "only a tale about leaving home has a destination" {
  best = each(Course.all)
  expect (tale_for(each(1..=6), best).destination is not none) == (best.matter == :home)
}

test "an episode quotes the clause that decided it" {
  chapter = Chronicle(ashdowns, [:cut(2, 1)]).chapters[0]
  expect resizing_story(chapter) == "The ring is taken in from 42 mm to 36 mm, and loses “never”."
  expect reading_story(chapter.life)
    == "Though she is timid, every reading tells her to leave home. She starts at “leave”."
  expect episode_in(chapter.life, :home, "Rye") == Episode {
    offer: "There is fever in Rye, and a cousin writes of a spare room in Edinburgh.",
    reason: "“Leave home,” says the ring, against all her instincts.",
    outcome: "She takes the night coach, sick with nerves, and wakes to the best view of her life.",
  }

  expect episode_in(chapter.life, :money, "Rye").reason
    == "“Keep gold,” says the ring, which is just what she thought."
}

test "a ring with no sentence gets no credit" {
  // Without "keep", nothing can be said about "gold".
  chapter = Chronicle(ashdowns, [:cut(5, 1)]).chapters[0]
  expect reading_story(chapter.life) == "Ada turns it round and round, and finds no advice at all."
  episode = episode_in(chapter.life, :love, "Rye")
  expect episode.reason == "With no word from the ring on love, she follows her nature."
  expect episode.outcome.starts_with("She refuses him")
}

test "a stretch is quoted in its order, though it runs over the end of the list" {
  expect resizing_story(Chronicle(ashdowns, [:cut(6, 2)]).chapters[0]).ends_with("“gold trust”.")
}

expect wedding_story(each(the_four)).contains("marries")

// The advice, and how a woman takes it if it suits her nature and if it doesn't.
table reception(course: Course) -> (Str, Str, Str) {
  :marry  => ("Seek romance", "and she needs no persuading", "to her great alarm")
  :refuse => ("Love hurts", "and she needs no persuading", "to her great alarm")
  :spend  => ("Gamble", "which is just what she thought", "however hard she looks at it")
  :save   => ("Trust thrift", "which is just what she thought", "however hard she looks at it")
  :leave  => ("Forget family", "and she is glad to be told", "against all her instincts")
  :stay   => ("Go home", "and she is glad to be told", "against all her instincts")
}

fn said_of(heir: Heir, text: Str) -> Text {
  if heir.generation is 1 | 3 | 5 {
    text
  } else {
    text.replace(" she ", " he ").replace(" her ", " his ")
  }
}

test "the chronicle says truly how each heir took each piece of advice, or that there was none" {
  for heir in the_four.flat_map(family => family.heirs) {
    for course in Course.all {
      (advice, gladly, grudgingly) = reception(course)
      life = Life(heir, Ring(40, words_of(advice.lower_ascii())).inscription)
      how = if nature_of(heir.temperament).has(course) { gladly } else { grudgingly }
      for (matter, name) in [
        (Matter.love, "love"),
        (Matter.money, "money"),
        (Matter.home, "home"),
      ] {
        expect episode_in(life, matter, "Rye").reason == said_of(
          heir,
          if matter == matter_of(course) {
            "“{advice},” says the ring, {how}."
          } else {
            "With no word from the ring on {name}, she follows her nature."
          },
        )
      }
    }
  }
}

// Why the heir starts where they do, going by all of the plain reader's sentences.
fn expect_true_reading_story(heir: Heir, circle: [Word]) {
  chosen = sentence_chosen(heir.temperament, circle) else return
  start = chosen.sayings[0].words().cut(' ').0
  dreaded = against(nature_of(heir.temperament)[0])
  matter = matter_of(dreaded)
  is_cornered =
    sentences_round(circle).all(it => it.saying_on(matter)?.advice_on(matter) == dreaded)
  (they, them, opening) = if heir.generation is 1 | 3 | 5 {
    ("she", "her", "She")
  } else {
    ("he", "him", "He")
  }

  nature = heir.temperament.name
  expect reading_story(Life(heir, Ring(56, circle).inscription))
    == if is_cornered {
      "Though {they} is {nature}, every reading tells {them} to {doing(dreaded)}. {opening} starts at “{start}”."
    } else {
      "Being {nature}, {they} starts at “{start}”."
    }
}

test "the story says truly why each heir starts where they do, whatever they're advised" {
  (advice, _, _) = reception(each(Course.all))
  for heir in the_four.flat_map(family => family.heirs) {
    expect_true_reading_story(heir, words_of(advice.lower_ascii()))
  }
}

test "the story says that every reading tells them just when every reading does" (
  pick: u32,
  seed: u64,
) {
  family = sample_family(pick)
  var rng = random.new(seed)
  circle = random_circle(edit rng)
  for heir in family.heirs { expect_true_reading_story(heir, circle) }
}

test "a plain band loses no words when it's taken in" {
  chronicle = Chronicle(marrables, [:engrave(0, [:go]), :cut(0, 8), :cut(0, 0)])
  expect resizing_story(chronicle.chapters[2]) == "The plain band is taken in from 42 mm to 35 mm."
}

test "the ring's reputation follows how many choices went well" {
  (blessings, name) = each(
    (0, "locked drawer"),
    (6, "locked drawer"),
    (7, "called heads"),
    (10, "called heads"),
    (11, "means well"),
    (14, "means well"),
    (15, "lucky ring"),
    (17, "lucky ring"),
    (18, "never wrong"),
  )

  expect reputation(blessings).contains(name)
}

test "the copy of a chronicle tells each life as it was lived" {
  // Ada is sent to Edinburgh. Jasper can make nothing of "gold gold", and follows his nature.
  expect transcript(Chronicle(ashdowns, [:cut(2, 1), :engrave(4, [:gold])]))
      .split_text("\n\n")
      .list()
    == [
      "The Chronicle of the Ashdowns",
      "1790. Tom Ashdown marries Hester at Rye, with a ring that has these words inside it: “Trust love; never leave home; keep gold.” The goldsmith forgets to mark where they begin.",
      "1818. Ada, daughter of Hester and Tom. The ring is taken in from 42 mm to 36 mm, and loses “never”. Though she is timid, every reading tells her to leave home. She starts at “leave”.",
      "“Leave home; keep gold; trust love.”",
      "A ferryman with a leaking boat and a sweet temper asks for her hand. “Trust love,” says the ring, to her great alarm. She marries him, and they laugh at the same four jokes for fifty years.",
      "A gentleman is selling shares in a canal that will run uphill. “Keep gold,” says the ring, which is just what she thought. She keeps her purse shut, and is the only one in her pew with coal that winter.",
      "There is fever in Rye, and a cousin writes of a spare room in Edinburgh. “Leave home,” says the ring, against all her instincts. She takes the night coach, sick with nerves, and wakes to the best view of her life.",
      "1849. Jasper, son of Ada. The ring is let out from 36 mm to 48 mm, and gains “gold”. Jasper turns it round and round, and finds no advice at all.",
      "The printer’s widow, who corrects his spelling, lets him know that he may ask. With no word from the ring on love, he follows his nature. He marries her, and is improved in every particular.",
      "Everyone he knows is buying shares in a railway that nobody has seen. With no word from the ring on money, he follows his nature. He buys in at the top. The railway consists of a map and a very good lunch.",
      "A handbill swears that the streets of San Francisco are gravelled with gold. With no word from the ring on home, he follows his nature. He goes, and digs for six years without finding enough to fill a tooth.",
      "Of 6 choices, the ring decided 3, and 4 turned out well. What’s left of the wedding motto is “trust love leave home keep gold”. The family keeps it in a locked drawer, and warns the children.",
    ]
}

test "the copy of a chronicle follows the family to its new town" {
  text = transcript(Chronicle(ashdowns, solution(ashdowns)))
  expect text.contains("He stays in Edinburgh, and does handsomely")
    and not text.contains("stays in Rye")
}

test "an heir of Edinburgh is asked to Durham, and that's where her son grows up" {
  family = Family { ..ashdowns, town: "EDINBURGH" }
  chronicle = Chronicle(family, [:cut(2, 1)])
  expect offer_to(family.heirs[0], :home, family.town)
    == "There is fever in EDINBURGH, and a cousin writes of a spare room in Durham."
  expect origin_of(family.heirs[1], chronicle).town == "Durham"
}

test "only the town where an heir lives now is ruled out" {
  family = Family { ..penhallows, town: "Halifax" }
  expect transcript(Chronicle(family, solution(penhallows)))
    .contains("The last works in Edinburgh has shut, and a ship for Halifax needs a clerk.")
}

expect parse(each(the_four).motto) is not none
expect motto_of(Family { ..ashdowns, motto: [:gold, :keep] }) == "gold keep"
