// Plays a family's six turns at random, by the rules in README.md, and notes what should come of
// each. It takes the families and the tales as given, and shares no other code with the chronicle.
import random { Rng }
import ./families { Family, Heir }
import ./plain_reader { Sentence, course_taken, nature_of, sentence_chosen }
import ./ring { Work }
import ./tales { tale_for }
import ./words { Course, Matter, Word, words_of }

// `before` and `after` are the ring's words, and `courses` are on love, money and home.
pub data Turn {
  heir: Heir,
  town: Text,
  kinship: Text,
  before: List<Word>,
  work: Work,
  after: List<Word>,
  sentence: Sentence?,
  courses: List<Course>,
}

// The clause that's to be credited.
pub fn Turn.credit(self, matter: Matter) -> Text? { @sentence?.saying_on(matter)?.text }

pub fn Turn.goes_well(self, matter: Matter) -> Bool { @heir.best.has(@courses[Int(matter)]) }

pub fn spelled(words: [Word]) -> Text { words.map(word => word.text).join(" ") }

fn millimetres(words: [Word]) -> Int { words.sum(word => "{word.text}*".size) }

// Saved work counts its places from the start of this list, so where that is mustn't change.
fn worked(words: [Word], work: Work) -> List<Word> {
  match work {
    :cut(from, count) =>
      List.filled_by(words.size - count, i => words[(from + count + i) % words.size])
    :engrave(joint, added) =>
      List.filled_by(words.size, i => words[(joint + i) % words.size]) + added
  }
}

fn random_work(edit rng: Rng, words: [Word], old_girth: Int, girth: Int) -> Work {
  place = rng.below(max(words.size, 1))
  if girth < old_girth {
    var count = min(words.size, if rng.chance(0.05) { words.size } else { 1 + rng.below(2) })
    while millimetres(worked(words, :cut(place, count))) > girth { count += 1 }
    return :cut(place, count)
  }

  var added = List<Word>()
  while added.is_empty() or rng.chance(0.85) {
    word = Word.all[rng.below(Word.all.size)]
    if millimetres(added + [word]) <= girth - old_girth { added.push(word) }
  }

  :engrave(place, added)
}

pub fn random_game(family: Family, seed: u64) -> List<Turn> {
  var rng = random.new(seed), turns = List<Turn>()
  var words = family.motto, girth = family.girth, town: Text = family.town
  var elder = "{family.bride} and {family.groom}", is_child = true
  for i, heir in family.heirs {
    // Most work makes nonsense, so it has a few tries at leaving a sentence.
    var work = random_work(edit rng, words, girth, heir.girth)
    for _ in 0..rng.below(12) {
      if sentence_chosen(heir.temperament, worked(words, work)) is not none { break }
      work = random_work(edit rng, words, girth, heir.girth)
    }

    after = worked(words, work)
    sentence = sentence_chosen(heir.temperament, after)
    courses = Matter.all.map(matter => course_taken(heir.temperament, sentence, matter))
    relations = if is_child { ["daughter", "son"] } else { ["niece", "nephew"] }
    kinship = "{relations[i % 2]} of {elder}"
    turns.push(Turn { heir, town, kinship, before: words, work, after, sentence, courses })

    (words, girth, elder, is_child) = (after, heir.girth, heir.name, courses.has(:marry))
    if is_child and courses.has(:leave) {
      town = tale_for(i + 1, heir.best[2]).destination else panic("that tale goes nowhere")
    }
  }

  turns
}

// What each heir would do, if they were given the ring with this work.
pub fn courses_after(family: Family, works: [Work]) -> List<[Course; 3]> {
  var words = copy family.motto, taken = List<[Course; 3]>()
  for i, heir in family.heirs {
    words = worked(words, works[i])
    sentence = sentence_chosen(heir.temperament, words)
    courses = Matter.all.map(matter => course_taken(heir.temperament, sentence, matter))
    taken.push([courses[0], courses[1], courses[2]])
  }

  taken
}

// The rules in README.md that a founded family and its solution break.
pub fn rules_broken(family: Family, solution: [Work]) -> List<Text> {
  heirs = family.heirs
  var broken = List<Text>()
  if family.girth != max(millimetres(family.motto), 34) { broken.push("wedding ring") }
  if Set.of(heirs.map(heir => heir.name)).size != 6 { broken.push("names") }
  if Set.of(heirs.map(heir => heir.temperament)).size != 6 { broken.push("temperaments") }
  if courses_after(family, solution) != heirs.map(heir => heir.best) { broken.push("18 of 18") }

  var words = copy family.motto, girth = family.girth, saws = 0
  for i, heir in heirs {
    if not (6 <= (heir.girth - girth).abs() <= 13) { broken.push("sizes") }
    if heir.best.all(it => nature_of(heir.temperament).has(it)) { broken.push("against nature") }
    if i > 0 and heir.best == heirs[i - 1].best { broken.push("two in a row") }

    after = worked(words, solution[i])
    fits = if heir.girth < girth {
      after.size < words.size and millimetres(after) <= heir.girth
    } else {
      after.size > words.size and millimetres(after) - millimetres(words) <= heir.girth - girth
    }

    if not fits { broken.push("fit") }
    if heir.girth < girth { saws += 1 }
    (words, girth) = (after, heir.girth)
  }

  if saws != 3 { broken.push("saws") }
  broken
}
