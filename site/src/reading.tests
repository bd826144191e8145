import ./words { words_of }

fn read_by(temperament: Temperament, motto: Str) -> Text? {
  temperament.read(words_of(motto)).map(reading => punctuated(reading.clauses))
}

test "only the places that start a sentence give a reading" {
  readings = readings_of(words_of("never leave love keep gold"))
  expect readings.map(reading => (reading.start, punctuated(reading.clauses))) == [
    (0, "Never leave love; keep gold."),
    (1, "Leave love; keep gold never."),
    (2, "Love; keep gold; never leave."),
    (3, "Keep gold; never leave love."),
  ]
}

test "different temperaments find different advice in one ring" {
  motto = "never leave love keep gold"
  expect read_by(:timid, motto) == "Love; keep gold; never leave."
  expect read_by(:aloof, motto) == "Leave love; keep gold never."
  expect read_by(:romantic, motto) == "Love; keep gold; never leave."
  expect read_by(:restless, motto) == "Leave love; keep gold never."
}

test "a passion outweighs both of the other matters" {
  // Starting at "wait" would let her refuse and save, as she'd like to, but would send her away.
  expect read_by(:timid, "wait save go stay marry spend") == "Stay; marry; spend; wait; save; go."
}

test "of two readings that agree as well, the one that opens on the passion is chosen" {
  expect read_by(:restless, "gamble wander") == "Wander; gamble."
  expect read_by(:lavish, "wander gamble") == "Gamble; wander."
}

test "a ring with no sentence leaves an heir to their nature" {
  reading = Temperament.restless.read(words_of(each("", "gold thrift", "marry and")))
  expect reading is none
  expect Temperament.restless.decide(reading, :home) == Decision { course: :leave, credit: none }
}

test "an heir obeys a reading that goes against their nature, and credits only what it says" {
  reading = Temperament.timid.read(words_of("leave home"))
  decision = Temperament.timid.decide(reading, :home)
  expect decision.course == :leave and decision.credit.map(it => it.text()) == "leave home"
  expect Temperament.timid.decide(reading, :money) == Decision { course: :save, credit: none }
}

// Words drawn evenly would seldom make a sentence, so these are the ones that combine most freely.
const busy_words = words_of("love leave never gold home travel not and stay spend lies")

test "the circle has no beginning" (picks: List<u8>, temperament: Temperament) {
  circle = picks[..min(picks.size, 8)].map(pick => busy_words[Int(pick) % busy_words.size])
  chosen = temperament.read(circle).map(reading => reading.clauses)
  for start in 0..circle.size {
    expect temperament.read(round_from(circle, start)).map(reading => reading.clauses) == chosen
  }
}
