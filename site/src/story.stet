// The chronicle in prose. Nothing is decided here: this only puts a Life's decisions into words.
import ./chronicle { Chapter, Chronicle, Life }
import ./families { Family, Heir, wedding_year }
import ./grammar { capitalized, parse, punctuated }
import ./meaning { counsel_on }
import ./reading { readings_of }
import ./ring { round_from }
import ./tales { Tale, tale_for }
import ./words { Course, Matter, Word }

fn tale_of(heir: Heir, matter: Matter, town: Str) -> Tale {
  tale_for(heir.generation, heir.best_course(matter)).told_in(town)
}

// Where an heir grows up, and who they are to the one who had the ring before.
pub data Origin { town: Text, kinship: Text }

// The ring goes to an heir's own child, wherever they've settled. If they never married, it's sent
// back to a niece or a nephew in the town where they grew up.
pub fn origin_of(heir: Heir, chronicle: Chronicle) -> Origin {
  family = chronicle.family
  var town: Text = family.town, elder = "{family.bride} and {family.groom}", is_child = true
  for chapter in chronicle.chapters[..heir.generation - 1] {
    life = chapter.life
    elder = life.heir.name
    is_child = life.decision(:love).course == :marry
    if is_child and life.decision(:home).course == :leave {
      town =
        tale_of(life.heir, :home, town).destination else panic("a tale of leaving goes nowhere")
    }
  }

  Origin { town, kinship: "{relation(is_child, heir.is_woman())} of {elder}" }
}

table relation(is_child: Bool, is_woman: Bool) -> Str {
  true  | true  => "daughter"
  true  | false => "son"
  false | true  => "niece"
  false | false => "nephew"
}

// A saved motto that has been tampered with may be no sentence, and then it's just its words.
pub fn motto_of(family: Family) -> Text {
  clauses = parse(family.motto) else return family.motto.map(word => word.text).join(" ")
  punctuated(clauses)
}

pub fn wedding_story(family: Family) -> Text {
  "{family.groom} {family.surname} marries {family.bride} at {family.town}, with a ring that has "
    + "these words inside it: “{motto_of(family)}” The goldsmith forgets to mark where they begin."
}

pub fn quoted(words: [Word]) -> Text { "“{words.map(word => word.text).join(" ")}”" }

pub fn resizing_story(chapter: Chapter) -> Text {
  sizes = "from {chapter.before.girth} mm to {chapter.ring.girth} mm"
  match chapter.work {
    :cut(_, 0) => "The plain band is taken in {sizes}."
    :cut(from, count) => {
      lost = round_from(chapter.before.inscription, from)[..count].map(it => it.word)
      "The ring is taken in {sizes}, and loses {quoted(lost)}."
    }
    :engrave(_, words) => "The ring is let out {sizes}, and gains {quoted(words)}."
  }
}

pub table phrase_for(course: Course) -> Str {
  :marry  => "marry"
  :refuse => "stay single"
  :spend  => "spend"
  :save   => "save"
  :leave  => "leave home"
  :stay   => "stay home"
}

pub fn reading_story(life: Life) -> Text {
  // The story begins with "Though" just when every reading goes against the heir's passion.
  spec dreaded = life.heir.temperament.passion.opposite()
  claim if life.reading is not none {
    result.starts_with("Though ") == every reading in readings_of(life.circle) {
      counsel_on(reading.clauses, dreaded.matter)?.course == dreaded
    }
  }

  (heir, temperament) = (life.heir, life.heir.temperament)
  reading =
    life.reading else return "{heir.name} turns it round and round, and finds no advice at all."

  (they, start) = (heir.they(), quoted([life.circle[reading.start]]))
  course = life.decision(temperament.passion.matter).course
  if course == temperament.passion { return "Being {temperament.name}, {they} starts at {start}." }

  // An heir only takes a reading that goes against their passion if they have no other kind.
  "Though {they} is {temperament.name}, every reading tells {heir.them()} to {phrase_for(course)}. "
    + "{capitalized(they)} starts at {start}."
}

pub fn offer_to(heir: Heir, matter: Matter, town: Str) -> Text { tale_of(heir, matter, town).offer }

// One choice in a life: what was offered, why the heir chose as they did, and what came of it.
pub data Episode { offer: Text, reason: Text, outcome: Text }

pub fn episode_in(life: Life, matter: Matter, town: Str) -> Episode {
  tale = tale_of(life.heir, matter, town)
  outcome = if life.decision(matter).course.is_yes { tale.if_yes } else { tale.if_no }
  Episode { offer: tale.offer, reason: reason_for(life, matter), outcome }
}

fn reason_for(life: Life, matter: Matter) -> Text {
  (heir, decision) = (life.heir, life.decision(matter))
  (they, their) = (heir.they(), heir.their())
  clause = decision.credit
    else return "With no word from the ring on {matter.name}, {they} follows {their} nature."

  advice = "“{capitalized(clause.text())},”"
  is_welcome = decision.course == heir.temperament.leaning(matter)
  match (matter, is_welcome) {
    (:love, true) => "{advice} says the ring, and {they} needs no persuading."
    (:love, false) => "{advice} says the ring, to {their} great alarm."
    (:money, true) => "{advice} says the ring, which is just what {they} thought."
    (:money, false) => "{advice} says the ring, however hard {they} looks at it."
    (:home, true) => "{advice} says the ring, and {they} is glad to be told."
    (:home, false) => "{advice} says the ring, against all {their} instincts."
  }
}

pub fn advice_to(life: Life) -> Text {
  life.reading.map(reading => punctuated(reading.clauses)) else "No advice at all."
}

table reputation(blessings: Int) -> Str {
  18      => "The family says that the ring is never wrong, and they have no idea who to thank."
  15..=17 => "The family calls it the lucky ring, and takes it off only to wash."
  11..=14 => "The family thinks that the ring means well."
  7..=10  => "The family might as well have tossed it, and called heads."
  else    => "The family keeps it in a locked drawer, and warns the children."
}

pub fn epilogue(chronicle: Chronicle) -> Text {
  left = chronicle.first_words_left()
  remains = if left.is_empty() {
    "Not one word of the wedding motto is left."
  } else {
    "What’s left of the wedding motto is {quoted(left)}."
  }

  "Of {chronicle.choices()} choices, the ring decided {chronicle.credits()}, and "
    + "{chronicle.blessings()} turned out well. {remains} {reputation(chronicle.blessings())}"
}

// The whole chronicle as plain text, to send to someone.
pub fn transcript(chronicle: Chronicle) -> Text {
  family = chronicle.family
  var paragraphs: List<Text> = [
    "The Chronicle of the {family.plural()}",
    "{wedding_year}. {wedding_story(family)}",
  ]

  for chapter in chronicle.chapters {
    (life, heir) = (chapter.life, chapter.life.heir)
    origin = origin_of(heir, chronicle)
    paragraphs.push(
      "{heir.year()}. {heir.name}, {origin.kinship}. {resizing_story(chapter)} {reading_story(life)}"
    )

    if life.reading is not none { paragraphs.push("“{advice_to(life)}”") }
    for matter in Matter.all {
      episode = episode_in(life, matter, origin.town)
      paragraphs.push("{episode.offer} {episode.reason} {episode.outcome}")
    }
  }

  paragraphs.push(epilogue(chronicle))
  paragraphs.join("\n\n")
}
