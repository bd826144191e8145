import random
import ./phrasebook { sayings }
import ./plain_reader { could_go_on, random_circle }
import ./words { words_of }

fn sentence(motto: Str) -> Text? { parse(words_of(motto)).map(clauses => punctuated(clauses)) }

test "each form makes a sentence by itself" {
  examples: List<Text> = [
    "keep love and gold", "never leave home and family", "fear not love and gold",
    "seek love not gold", "trust luck before thrift", "home before travel",
    "gold fades", "love never lies", "romance lasts not", "leave home", "never trust luck",
    "fear not solitude", "spend gold never", "wander", "never marry", "gamble not", "wait never",
  ]

  expect examples.size == Form.all.size
  for i, example in examples {
    expect parse(words_of(example)) is some([clause]) and clause.form == Form.all[i]
  }
}

test "the reader supplies the punctuation" {
  expect sentence("seek love not gold wander") == "Seek love, not gold; wander."
  expect sentence("marry but keep gold and go") == "Marry, but keep gold, and go."
}

test "a verb takes an object if it can, and gives it up if the rest needs it" {
  expect sentence("leave love") == "Leave love."
  expect sentence("leave love hurts") == "Leave; love hurts."
  expect sentence("spend love") == "Spend; love."
  expect sentence("go travel") == "Go; travel."
}

test "a denial takes a second thing if it can, and gives it up if the rest needs it" {
  expect sentence("never fear gold and love wander") == "Never fear gold and love; wander."
  expect sentence("never fear gold and love hurts") == "Never fear gold, and love hurts."
  expect sentence("fear not gold and love travel") == "Fear not gold and love; travel."
  expect sentence("fear not gold and love home") == "Fear not gold, and love home."
  expect sentence("go not home and travel") == "Go not home, and travel."
}

test "never belongs to what follows it if it can" {
  expect sentence("marry never wander") == "Marry; never wander."
  expect sentence("wander marry never") == "Wander; marry never."
  expect sentence("marry never but wander") == "Marry never, but wander."
}

test "these aren't sentences" {
  expect sentence(
    each(
      "",
      "gold",
      "keep",
      "never",
      "gold keep",
      "and marry",
      "marry and",
      "marry and but go",
      "never marry never",
      "never never marry",
      "not marry",
      "spend home",
      "save gold not home",
      "keep love hurts",
      "fades",
      "love before",
      "leave home and family never",
      "never leave home and family and gold",
      "never seek luck before gold",
      "never seek luck not gold",
      "gold and luck fades",
    )
  ) is none
}

// Every run of words that the form's slots admit one by one, whether or not they fit together.
fn candidates(form: Form) -> List<List<Word>> {
  var runs: List<List<Word>> = [[]]
  for slot in form.slots {
    runs =
      runs.flat_map(run => Word.all.filter(word => slot.admits(word)).map(word => run + [word]))
  }

  runs
}

test "the grammar has the phrasebook's clauses and no others, each in just one form" {
  clauses = Form.all.flat_map(form => candidates(form).filter(run => form.fits(run)))
  spelled = clauses.map(run => run.map(word => word.text).join(" "))
  known = Set.of(sayings.map(saying => saying.words()))
  expect spelled.filter(clause => not known.has(clause)) == []
  expect Set.of(spelled).size == known.size and spelled.size == known.size
  expect known.size == 4265
}

fn stray_in(motto: Str) -> Size? { first_stray_word(words_of(motto)) }

test stray_in {
  "seek love but not gold"     => 3
  "gold keep"                  => 1
  "and go"                     => 0
  "never never"                => 1
  "never spend home fades"     => none
  "spend not home and"         => 3
  "go home before gold before" => 4
  "keep gold and but"          => 3
  "keep gold and"              => none
  "spend home"                 => none
  "never go"                   => none
  ""                           => none
}

test "the stray word is the first that the phrasebook can't go on from" (seed: u64) {
  var rng = random.new(seed)
  words = random_circle(edit rng)
  for start in 0..words.size {
    motto = words[start..]
    is_stuck = List.filled_by(motto.size, at => not could_go_on(motto[..at + 1]))
    expect first_stray_word(motto) == is_stuck.find(true)
  }
}
