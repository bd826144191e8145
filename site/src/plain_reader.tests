// A slow reader that goes by README.md and the phrasebook. It's a second opinion on the grammar and
// on the heirs' choices, so it shares no code with them.
import random { Rng }
import ./phrasebook { Saying, matter_of, sayings }
import ./reading { Temperament }
import ./words { Course, Matter, Word }

const sayings_by_words: Map<Text, Saying> = Map.of(sayings, saying => (saying.words(), saying))

// A sentence as it's printed, but for its capital and its full stop.
pub data Sentence { text: Text, sayings: List<Saying> }

pub fn Sentence.printed(self) -> Text { "{@text[..1].upper_ascii()}{@text[1..]}." }

// The position of the first clause that speaks of the matter.
fn Sentence.first_on(self, matter: Matter) -> Size? {
  @sayings.find_where(saying => saying.advice_on(matter) is not none)
}

pub fn Sentence.saying_on(self, matter: Matter) -> Saying? {
  @first_on(matter).map(at => @sayings[at])
}

// The longest clause is tried first, but it only takes a "never" that follows it if it has to.
fn sentence_of(words: [Text]) -> Sentence? {
  sizes = [5, 4, 3, 2, 1].filter(size => size <= words.size)
  for size in sizes.sorted_by(size => if words[size - 1] == "never" {
    (1 - size, 1)
  } else {
    (-size, 0)
  }) {
    saying = sayings_by_words.get(words[..size].join(" ")) else continue
    if size == words.size { return Sentence { text: saying.text, sayings: [saying] } }

    is_linked = words[size] == "and" or words[size] == "but"
    rest = sentence_of(words[(if is_linked { size + 1 } else { size })..]) else continue
    joint: Text = if is_linked { ", {words[size]} " } else { "; " }
    return Sentence { text: saying.text + joint + rest.text, sayings: [saying] + rest.sayings }
  }

  none
}

// The first word of each clause, its first two, and so on.
const openings: Set<Text> = Set.of(sayings.flat_map(saying => {
  words = saying.words().words().list().map(word => Text(word))
  List.filled_by(words.size, at => words[..at + 1].join(" "))
}))

// Whether the words are the opening of a clause, or a clause and then words that could go on.
pub fn could_go_on(words: [Word]) -> Bool {
  texts = words.map(word => word.text)
  if words.is_empty() or openings.has(texts.join(" ")) { return true }

  [1, 2, 3, 4, 5].any(
    size => size < words.size
      and sayings_by_words.has(texts[..size].join(" "))
      and could_go_on(words[(if texts[size] is "and" | "but" { size + 1 } else { size })..])
  )
}

// The sentence from each starting place that gives one.
pub fn sentences_round(circle: [Word]) -> List<Sentence> {
  var words = circle.map(word => Text(word.text)), found = List<Sentence>()
  for _ in 0..circle.size {
    if sentence_of(words) is some(sentence) { found.push(sentence) }
    words.push(words.remove(0))
  }

  found
}

// What each temperament would do unadvised, with its passion first.
pub fn nature_of(temperament: Temperament) -> List<Course> {
  match temperament {
    :romantic => [:marry, :spend, :stay]
    :aloof => [:refuse, :save, :leave]
    :lavish => [:spend, :marry, :leave]
    :thrifty => [:save, :marry, :stay]
    :restless => [:leave, :refuse, :spend]
    :timid => [:stay, :refuse, :save]
  }
}

pub fn sentence_chosen(temperament: Temperament, circle: [Word]) -> Sentence? {
  nature = nature_of(temperament)
  sentences_round(circle).min_by(sentence => {
    objections = nature.map(course => {
      advice = sentence.saying_on(matter_of(course))?.advice_on(matter_of(course))
      if advice is none { 0 } else if advice == course { -1 } else { 1 }
    })

    wait = sentence.first_on(matter_of(nature[0])) else 0
    (objections[0], objections[1] + objections[2], wait, sentence.printed())
  })
}

pub fn course_taken(temperament: Temperament, sentence: Sentence?, matter: Matter) -> Course {
  advice = sentence?.saying_on(matter)?.advice_on(matter)
  advice else nature_of(temperament).filter(course => matter_of(course) == matter)[0]
}

fn any_of<T: Copy>(edit rng: Rng, items: [T]) -> T { items[rng.below(items.size)] }

fn word_spelled(text: Str) -> Word {
  Word.all.first_where(word => word.text == text) else panic("there's no such word")
}

// The clauses of one word, of two, and so on up to five.
const clauses_by_size: List<List<List<Word>>> = [1, 2, 3, 4, 5].map(size => {
  clauses = sayings.map(saying => saying.words().words().list().map(text => word_spelled(text)))
  clauses.filter(clause => clause.size == size)
})

// Words drawn evenly would seldom make a sentence, so this strings clauses together, with a stray
// word now and then. Most of its rings fill the largest band, and some are all short words, so as
// to be the longest that play can reach.
pub fn random_circle(edit rng: Rng) -> List<Word> {
  girth = if rng.chance(0.7) { 56 } else { rng.below(56) }
  widest = any_of(edit rng, [4, 5, 5, 9, 9, 9, 9, 9])
  var circle = List<Word>()
  for _ in 0..300 {
    words: List<Word> = match rng.below(10) {
      0 => [any_of(edit rng, Word.all)]
      1 => [any_of(edit rng, [Word.and_, :but, :never_]), any_of(edit rng, clauses_by_size[0])[0]]
      else => any_of(edit rng, clauses_by_size[rng.below(5)])
    }

    if words.any(word => word.width() > widest) { continue }
    if (circle + words).sum(word => word.width()) <= girth { circle.extend(words) }
  }

  circle
}
