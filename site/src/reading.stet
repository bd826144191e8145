// The ways to read a circle of words, the one that an heir chooses, and what they do about it.
import ./grammar { Clause, is_sentence, parse, punctuated, words_in }
import ./meaning { advice_of, counsel_on }
import ./ring { round_from }
import ./words { Course, Matter, Word }

// `passion` is the course that they care about most. The rest are what they'd do unadvised.
pub table Temperament | passion: Course | love: Course | money: Course | home: Course {
  romantic            | :marry          | :marry       | :spend        | :stay
  aloof               | :refuse         | :refuse      | :save         | :leave
  lavish              | :spend          | :marry       | :spend        | :leave
  thrifty             | :save           | :marry       | :save         | :stay
  restless            | :leave          | :refuse      | :spend        | :leave
  timid               | :stay           | :refuse      | :save         | :stay
}

pub fn Temperament.leaning(self, matter: Matter) -> Course {
  claim result.matter == matter
  claim if matter == @passion.matter { result == @passion }

  match matter {
    :love => @love
    :money => @money
    :home => @home
  }
}

// The sentence that you get by going once round the ring from the word at `start`.
pub data Reading { start: Size, clauses: List<Clause> }

pub spec fn Reading.is_of(self, circle: [Word]) -> Bool {
  @start < circle.size
    and words_in(@clauses) == circle[@start..] + circle[..@start]
    and is_sentence(circle[@start..] + circle[..@start])
}

pub fn readings_of(circle: [Word]) -> List<Reading> {
  claim every reading in result { reading.is_of(circle) }
  claim every reading in result { parse(round_from(circle, reading.start)) == reading.clauses }
  claim every start in 0..circle.size {
    if is_sentence(circle[start..] + circle[..start]) {
      any reading in result { reading.start == start }
    }
  }

  var readings = List<Reading>()
  for start in 0..circle.size {
    if parse(round_from(circle, start)) is some(clauses) {
      readings.push(Reading { start, clauses })
    }
  }

  readings
}

// This is 1 if the sentence says what they'd have done anyway, -1 if it says the opposite, and 0 if
// it's silent.
fn Temperament.agreement(self, sentence: [Clause], matter: Matter) -> Int {
  counsel = counsel_on(sentence, matter) else return 0
  if counsel.course == @leaning(matter) { 1 } else { -1 }
}

// How well the sentence suits them. Their passion outweighs the other two matters together.
pub fn Temperament.liking(self, sentence: [Clause]) -> Int {
  4 * @agreement(sentence, @passion.matter)
    + @agreement(sentence, :love)
    + @agreement(sentence, :money)
    + @agreement(sentence, :home)
}

// Of two sentences that they like as well, they take the one that comes to their passion sooner.
// The alphabet settles the rest.
fn Temperament.tie_break(self, sentence: [Clause]) -> (Int, Text) {
  counsel = counsel_on(sentence, @passion.matter)
  (counsel?.clause else 0, punctuated(sentence))
}

fn spelling(sentence: [Clause]) -> List<u8> {
  claim result == words_in(sentence).map(word => u8(Int(word)))

  sentence
    .flat_map(clause => if clause.link is some(link) {
      clause.words + [link]
    } else {
      clause.words
    })
    .map(word => u8(Int(word)))
}

// This isn't told where the readings start, since going by that would give the circle a beginning.
fn Temperament.prefers(self, sentence: [Clause], other: [Clause]) -> Bool {
  (liking, other_liking) = (@liking(sentence), @liking(other))
  if liking != other_liking { return liking > other_liking }

  (key, other_key) = (@tie_break(sentence), @tie_break(other))
  if key != other_key { return key < other_key }

  // Different words can't tie, even if they should ever be printed alike.
  spelling(sentence) < spelling(other)
}

spec fn Temperament.is_indulged_by(self, reading: Reading) -> Bool {
  counsel_on(reading.clauses, @passion.matter)?.course == @passion
}

spec fn Temperament.is_pleased(self, reading: Reading, matter: Matter) -> Bool {
  counsel_on(reading.clauses, matter)?.course == @leaning(matter)
}

spec fn Temperament.is_crossed(self, reading: Reading, matter: Matter) -> Bool {
  counsel_on(reading.clauses, matter)?.course == @leaning(matter).opposite()
}

// Whether the reading is at least as welcome as the other on every matter. This makes no use of
// `liking`, so that a slip in the score can't hide itself.
spec fn Temperament.is_no_worse(self, reading: Reading, other: Reading) -> Bool {
  every matter: Matter {
    (@is_pleased(reading, matter) or not @is_pleased(other, matter))
      and (@is_crossed(other, matter) or not @is_crossed(reading, matter))
  }
}

// The reading that suits them best, or none if the ring has no advice at all.
pub fn Temperament.read(self, circle: [Word]) -> Reading? {
  claim if result is some(chosen) { chosen.is_of(circle) }
  claim (result is none)
    == every start in 0..circle.size { not is_sentence(circle[start..] + circle[..start]) }
  claim if result is some(chosen) {
    every other in readings_of(circle) { @liking(other.clauses) <= @liking(chosen.clauses) }
  }

  // Nobody passes over a reading that grants their passion for one that doesn't.
  claim if result is some(chosen) {
    every other in readings_of(circle) { @is_indulged_by(chosen) or not @is_indulged_by(other) }
  }

  // Nor do they pass over one that's more welcome on some matter, and no less on any.
  claim if result is some(chosen) {
    every other in readings_of(circle) {
      @is_no_worse(chosen, other) or not @is_no_worse(other, chosen)
    }
  }

  // Nor one that they like as well, and that comes to their passion sooner.
  claim if result is some(chosen) and counsel_on(chosen.clauses, @passion.matter) is some(heeded) {
    every other in readings_of(circle) {
      if @liking(other.clauses) == @liking(chosen.clauses)
          and counsel_on(other.clauses, @passion.matter) is some(counsel) {
        heeded.clause <= counsel.clause
      }
    }
  }

  // The ties are settled too, which `has_no_beginning` relies on.
  claim if result is some(chosen) {
    readings_of(circle).has(chosen)
      and every other in readings_of(circle) { not @prefers(other.clauses, chosen.clauses) }
  }

  readings = readings_of(circle)
  var best: Reading? = none
  for at, reading in readings {
    invariant (best is none) == (at == 0)
    invariant if best is some(chosen) {
      readings.has(chosen)
        and every i in 0..at { not @prefers(readings[i].clauses, chosen.clauses) }
    }

    if best is some(other) and not @prefers(reading.clauses, other.clauses) { continue }
    best = reading
  }

  if best is some(chosen) {
    prove every other in readings {
      @is_no_worse(chosen, other) or not @is_no_worse(other, chosen)
    } by {
      liking_follows_welcome(self, other, chosen)
    }
  }

  best
}

proof fn liking_follows_welcome(temperament: Temperament, reading: Reading, other: Reading) {
  claim if temperament.is_no_worse(reading, other) and not temperament.is_no_worse(other, reading) {
    temperament.liking(reading.clauses) > temperament.liking(other.clauses)
  }
}

// The circle has no beginning: wherever the stored list starts, an heir finds the same clauses.
// The page never calls this. It makes the calls itself so that the proof can count on their
// results.
pub fn has_no_beginning(temperament: Temperament, circle: [Word], turn: Size) -> Bool {
  require turn <= circle.size
  claim result

  turned = round_from(circle, turn)
  (choice, turned_choice) = (temperament.read(circle), temperament.read(turned))

  // Each choice was on offer in the other list too, so neither can be preferred to the other.
  _ = (readings_of(circle), readings_of(turned))
  prove round_from(turned, circle.size - turn) == circle
  if turned_choice is some(reading) {
    proof is_on_offer(circle, turn, turned, reading)
  }

  if choice is some(reading) {
    proof is_on_offer(turned, circle.size - turn, circle, reading)
  }

  if choice is some(one) and turned_choice is some(other) {
    if temperament.prefers(one.clauses, other.clauses) { return false }
    if temperament.prefers(other.clauses, one.clauses) { return false }
    prove spelling(one.clauses) == spelling(other.clauses)
    prove words_in(one.clauses) == words_in(other.clauses)
  }

  choice?.clauses == turned_choice?.clauses
}

// Turning the circle doesn't give it any new reading.
proof fn is_on_offer(circle: [Word], turn: Size, turned: [Word], reading: Reading) {
  require turn <= circle.size, turned == round_from(circle, turn)
  require readings_of(circle) returns _, readings_of(turned) returns _
  require readings_of(turned).has(reading)
  claim any other in readings_of(circle) { other.clauses == reading.clauses }

  turns_add_up(circle, turn, reading.start)
}

proof fn turns_add_up(circle: [Word], turn: Size, start: Size) {
  require turn <= circle.size, start < circle.size

  spec both = if turn + start < circle.size { turn + start } else { turn + start - circle.size }
  claim round_from(round_from(circle, turn), start) == round_from(circle, both)
}

// `credit` is the clause that the heir was following, or none if the ring had no part in it.
pub data Decision { course: Course, credit: Clause? }

pub fn Temperament.decide(self, reading: Reading?, matter: Matter) -> Decision {
  claim result.course.matter == matter

  // A decision that's credited to the ring is what a clause of this very reading advises.
  claim if result.credit is some(clause) {
    reading is some(chosen)
      and chosen.clauses.has(clause)
      and advice_of(clause, matter) == result.course
  }

  // It's the first clause on the matter, however the reading may contradict it later.
  claim if result.credit is some(clause) {
    reading is some(chosen)
      and chosen.clauses.first_where(it => advice_of(it, matter) is not none) == clause
  }

  // An heir only follows their own nature where their reading is silent.
  claim if result.credit is none {
    result.course == @leaning(matter)
      and if reading is some(chosen) {
        every clause in chosen.clauses { advice_of(clause, matter) is none }
      }
  }

  if reading is some(chosen) and counsel_on(chosen.clauses, matter) is some(counsel) {
    return Decision { course: counsel.course, credit: chosen.clauses[counsel.clause] }
  }

  Decision { course: @leaning(matter), credit: none }
}
