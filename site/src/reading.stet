// The ways to read a circle of words, the one that an heir chooses, and what they do about it.
import ./grammar { Clause, is_sentence, parse, punctuated, words_in }
import ./meaning { advice_of, counsel_on }
import ./ring { round_from }
import ./words { Course, Matter, Word }

// `passion` is the course that they care about most. The rest are what they'd do unadvised.
pub table Temperament | passion: Course | love: Course | money: Course | home: Course {
  romantic            | :marry          | :marry       | :spend        | :stay
  aloof               | :refuse         | :refuse      | :save         | :leave
  lavish              | :spend          | :marry       | :spend        | :leave
  thrifty             | :save           | :marry       | :save         | :stay
  restless            | :leave          | :refuse      | :spend        | :leave
  timid               | :stay           | :refuse      | :save         | :stay
}

pub fn Temperament.leaning(self, matter: Matter) -> Course {
  claim result.matter == matter
  claim if matter == @passion.matter { result == @passion }

  match matter {
    :love => @love
    :money => @money
    :home => @home
  }
}

// The sentence that you get by going once round the ring from the word at `start`.
pub data Reading { start: Size, clauses: List<Clause> }

pub spec fn Reading.is_of(self, circle: [Word]) -> Bool {
  @start < circle.size
    and words_in(@clauses) == circle[@start..] + circle[..@start]
    and is_sentence(circle[@start..] + circle[..@start])
}

pub fn readings_of(circle: [Word]) -> List<Reading> {
  claim every reading in result { reading.is_of(circle) }
  claim every start in 0..circle.size {
    if is_sentence(circle[start..] + circle[..start]) {
      any reading in result { reading.start == start }
    }
  }

  var readings = List<Reading>()
  for start in 0..circle.size {
    if parse(round_from(circle, start)) is some(clauses) {
      readings.push(Reading { start, clauses })
    }
  }

  readings
}

// This is 1 if the reading says what they'd have done anyway, -1 if it says the opposite, and 0 if
// it's silent.
fn Temperament.agreement(self, reading: Reading, matter: Matter) -> Int {
  counsel = counsel_on(reading.clauses, matter) else return 0
  if counsel.course == @leaning(matter) { 1 } else { -1 }
}

// How well the reading suits them. Their passion outweighs the other two matters together.
pub fn Temperament.liking(self, reading: Reading) -> Int {
  4 * @agreement(reading, @passion.matter)
    + @agreement(reading, :love)
    + @agreement(reading, :money)
    + @agreement(reading, :home)
}

// Of two readings that they like as well, they take the one that comes to their passion sooner.
// The alphabet settles the rest, since going by `start` would give the circle a beginning.
fn Temperament.tie_break(self, reading: Reading) -> (Int, Text) {
  counsel = counsel_on(reading.clauses, @passion.matter)
  (counsel?.clause else 0, punctuated(reading.clauses))
}

fn Temperament.prefers(self, reading: Reading, other: Reading) -> Bool {
  (liking, other_liking) = (@liking(reading), @liking(other))
  if liking != other_liking { return liking > other_liking }
  @tie_break(reading) < @tie_break(other)
}

spec fn Temperament.is_indulged_by(self, reading: Reading) -> Bool {
  counsel_on(reading.clauses, @passion.matter)?.course == @passion
}

// The reading that suits them best, or none if the ring has no advice at all.
pub fn Temperament.read(self, circle: [Word]) -> Reading? {
  claim if result is some(chosen) { chosen.is_of(circle) }
  claim (result is none)
    == every start in 0..circle.size { not is_sentence(circle[start..] + circle[..start]) }
  claim if result is some(chosen) {
    every other in readings_of(circle) { @liking(other) <= @liking(chosen) }
  }

  // Nobody passes over a reading that grants their passion for one that doesn't.
  claim if result is some(chosen) {
    every other in readings_of(circle) { @is_indulged_by(chosen) or not @is_indulged_by(other) }
  }

  var best: Reading? = none
  for reading in readings_of(circle) {
    if best is some(other) and not @prefers(reading, other) { continue }
    best = reading
  }

  best
}

// `credit` is the clause that the heir was following, or none if the ring had no part in it.
pub data Decision { course: Course, credit: Clause? }

pub fn Temperament.decide(self, reading: Reading?, matter: Matter) -> Decision {
  claim result.course.matter == matter

  // A decision that's credited to the ring is what a clause of this very reading advises.
  claim if result.credit is some(clause) {
    reading is some(chosen)
      and chosen.clauses.has(clause)
      and advice_of(clause, matter) == result.course
  }

  // An heir only follows their own nature where their reading is silent.
  claim if result.credit is none {
    result.course == @leaning(matter)
      and if reading is some(chosen) {
        every clause in chosen.clauses { advice_of(clause, matter) is none }
      }
  }

  if reading is some(chosen) and counsel_on(chosen.clauses, matter) is some(counsel) {
    return Decision { course: counsel.course, credit: chosen.clauses[counsel.clause] }
  }

  Decision { course: @leaning(matter), credit: none }
}
