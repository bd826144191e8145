import random
import ./grammar { Form }
import ./plain_reader { course_taken, random_circle, sentence_chosen, sentences_round }
import ./words { words_of }

fn read_by(temperament: Temperament, motto: Str) -> Text? {
  temperament.read(words_of(motto)).map(reading => punctuated(reading.clauses))
}

test "only the places that start a sentence give a reading" {
  readings = readings_of(words_of("never leave love keep gold"))
  expect readings.map(reading => (reading.start, punctuated(reading.clauses))) == [
    (0, "Never leave love; keep gold."),
    (1, "Leave love; keep gold never."),
    (2, "Love; keep gold; never leave."),
    (3, "Keep gold; never leave love."),
  ]
}

test "different temperaments find different advice in one ring" {
  motto = "never leave love keep gold"
  expect read_by(:timid, motto) == "Love; keep gold; never leave."
  expect read_by(:aloof, motto) == "Leave love; keep gold never."
  expect read_by(:romantic, motto) == "Love; keep gold; never leave."
  expect read_by(:restless, motto) == "Leave love; keep gold never."
}

test "a passion outweighs both of the other matters" {
  // Starting at "wait" would let her refuse and save, as she'd like to, but would send her away.
  expect read_by(:timid, "wait save go stay marry spend") == "Stay; marry; spend; wait; save; go."
}

test "of two readings that agree as well, the one that opens on the passion is chosen" {
  expect read_by(:restless, "gamble wander") == "Wander; gamble."
  expect read_by(:lavish, "wander gamble") == "Gamble; wander."
}

test "a ring with no sentence leaves an heir to their nature" {
  reading = Temperament.restless.read(words_of(each("", "gold thrift", "marry and")))
  expect reading is none
  expect Temperament.restless.decide(reading, :home) == Decision { course: :leave, credit: none }
}

test "an heir obeys a reading that goes against their nature, and credits only what it says" {
  reading = Temperament.timid.read(words_of("leave home"))
  decision = Temperament.timid.decide(reading, :home)
  expect decision.course == :leave and decision.credit.map(it => it.text()) == "leave home"
  expect Temperament.timid.decide(reading, :money) == Decision { course: :save, credit: none }
}

fn agrees_with_plain_reader(circle: [Word]) {
  expect readings_of(circle).map(reading => punctuated(reading.clauses))
    == sentences_round(circle).map(sentence => sentence.printed())

  for temperament in Temperament.all {
    (reading, sentence) = (temperament.read(circle), sentence_chosen(temperament, circle))
    expect reading.map(it => punctuated(it.clauses)) == sentence.map(it => it.printed())
    for matter in Matter.all {
      decision = temperament.decide(reading, matter)
      expect decision.course == course_taken(temperament, sentence, matter)
      expect decision.credit.map(it => it.text()) == sentence?.saying_on(matter)?.text
    }
  }
}

test "every heir reads and decides as the plain reader does, on rings of any size" (seed: u64) {
  var rng = random.new(seed)
  agrees_with_plain_reader(random_circle(edit rng))
}

test "the random rings have every word and every form, and are as long as play can make them" {
  var rng = random.new(1)
  circles = List.filled_by(300, _ => random_circle(edit rng))
  readings = circles.flat_map(circle => readings_of(circle))
  clauses = readings.flat_map(reading => reading.clauses)
  expect Word.all.all(word => clauses.any(it => it.words.has(word) or it.link == word))
  expect Form.all.all(form => clauses.any(it => it.form == form))
  expect circles.count(circle => readings_of(circle).is_empty()) >= 10
  expect circles.count(circle => circle.size > 8 and readings_of(circle).size > 1) >= 100
  expect circles.any(circle => circle.size >= 17)
  for circle in circles { agrees_with_plain_reader(circle) }
}

test "the circle has no beginning, however long it is" (seed: u64, temperament: Temperament) {
  var rng = random.new(seed)
  circle = random_circle(edit rng)
  for turn in 0..circle.size { expect has_no_beginning(temperament, circle, turn) }
}

test "a ring that repeats itself reads the same from anywhere" {
  circle = each(List.filled(18, Word.go), List.filled(11, Word.love), words_of("go not ".repeat(8)))
  agrees_with_plain_reader(circle)
  expect has_no_beginning(each(Temperament.all), circle, each(1, 2, 7))
}
