// What a sentence advises.
import ./grammar { Clause }
import ./words { Attitude, Course, Matter, Word }

// The course that the word at `at` stands for in the clause, before any blame or denial.
fn named_course(clause: Clause, at: Size) -> Course? {
  word = clause.words[at]
  match clause.form.slots[at] {
    :deed => word.deed
    :thing => word.thing
    :rival => word.thing.map(course => course.opposite())
    else => none
  }
}

fn blames(clause: Clause) -> Bool {
  if clause.form.slots.find(:verb) is some(at) { return clause.words[at].verb == :blame }
  if clause.form.slots.find(:verdict) is some(at) { return clause.words[at].verdict == :blame }
  false
}

spec fn reversed(course: Course?) -> Course? { course.map(it => it.opposite()) }

spec fn judged(attitude: Attitude?, thing: Word) -> Course? {
  if attitude == :praise { thing.thing } else { reversed(thing.thing) }
}

// What each form means: the course that it urges, and for some a second one. `advice_of` is held to
// this, which makes no use of the forms' slots or of `is_denial`.
spec fn urged_by(clause: Clause) -> (Course?, Course?) {
  words = clause.words
  match clause.form {
    :both => (judged(words[0].verb, words[1]), judged(words[0].verb, words[3]))
    :never_both =>
      (reversed(judged(words[1].verb, words[2])), reversed(judged(words[1].verb, words[4])))
    :both_not =>
      (reversed(judged(words[0].verb, words[2])), reversed(judged(words[0].verb, words[4])))
    :contrast | :preference =>
      (judged(words[0].verb, words[1]), reversed(judged(words[0].verb, words[3])))
    :ranking => (words[0].thing, reversed(words[2].thing))
    :proverb => (judged(words[1].verdict, words[0]), none)
    :proverb_never => (reversed(judged(words[2].verdict, words[0])), none)
    :proverb_not => (reversed(judged(words[1].verdict, words[0])), none)
    :order => (judged(words[0].verb, words[1]), none)
    :never_order => (reversed(judged(words[1].verb, words[2])), none)
    :order_not => (reversed(judged(words[0].verb, words[2])), none)
    :order_never => (reversed(judged(words[0].verb, words[1])), none)
    :deed => (words[0].deed, none)
    :never_deed => (reversed(words[1].deed), none)
    :deed_not | :deed_never => (reversed(words[0].deed), none)
  }
}

// What the clause says to do about the matter, or none if it's silent on that.
pub fn advice_of(clause: Clause, matter: Matter) -> Course? {
  claim {
    (first, second) = urged_by(clause)
    result
      == if first?.matter == matter {
        first
      } else if second?.matter == matter {
        second
      } else {
        none
      }
  }

  claim if result is some(course) { course.matter == matter }

  // No clause is taken to speak of a matter unless one of its words is about that matter.
  claim if result is not none {
    any word in clause.words { word.deed?.matter == matter or word.thing?.matter == matter }
  }

  for at in 0..clause.words.size {
    if named_course(clause, at) is some(course) and course.matter == matter {
      // Blame and denial cancel out, so "Never fear love" says to marry.
      return if blames(clause) != clause.form.is_denial { course.opposite() } else { course }
    }
  }

  none
}

// A course, and the position of the clause that advises it.
pub data Counsel { course: Course, clause: Size }

// Where a sentence contradicts itself, its reader goes by what comes first.
pub fn counsel_on(clauses: [Clause], matter: Matter) -> Counsel? {
  claim (result is none) == clauses.all(clause => advice_of(clause, matter) is none)
  claim if result is some(counsel) {
    counsel.clause < clauses.size
      and advice_of(clauses[counsel.clause], matter) == counsel.course
      and every earlier in 0..counsel.clause { advice_of(clauses[earlier], matter) is none }
  }

  for at, clause in clauses {
    if advice_of(clause, matter) is some(course) { return Counsel { course, clause: at } }
  }

  none
}
