import ./grammar { parse }
import ./phrasebook { sayings }
import ./words { Word, words_of }

// The advice on love, money and home, in that order.
fn advice(words: [Word]) -> List<Course> {
  clauses = parse(words) else panic("that isn't a sentence")
  Matter.all.filter_map(matter => counsel_on(clauses, matter).map(counsel => counsel.course))
}

fn says(motto: Str) -> List<Course> { advice(words_of(motto)) }

test "each form means what it does in English" {
  expect says("keep love and gold") == [:marry, :save]
  expect says("shun love and gold") == [:refuse, :spend]
  expect says("seek love not gold") == [:marry, :spend]
  expect says("fear home not luck") == [:spend, :leave]
  expect says("trust luck before family") == [:spend, :leave]
  expect says("home before romance") == [:refuse, :stay]
  expect says("gold fades") == [:spend]
  expect says("travel heals") == [:leave]
  expect says("love never lies") == [:marry]
  expect says("romance lasts not") == [:refuse]
  expect says("leave home") == [:leave]
  expect says("go home") == [:stay]
  expect says("never trust luck") == [:save]
  expect says("fear not solitude") == [:refuse]
  expect says("spend gold never") == [:save]
  expect says("wander") == [:leave]
  expect says("never marry") == [:refuse]
  expect says("gamble not") == [:save]
  expect says("wait never") == [:marry]
}

test "a verb with an object speaks only of the object" {
  expect says("leave love") == [:refuse]
  expect says("love gold") == [:save]
}

test "the first word on a matter is the one that's heeded" {
  expect says("wander stay") == [:leave]
  expect says("stay wander") == [:stay]
  expect says("keep home and travel") == [:stay]
}

test "never reverses any command" {
  var words: List<Word> = [each(Word.all)]
  if each(false, true) { words.push(each(Word.all)) }
  if parse(words) is some([clause]) and clause.form is :deed | :order {
    expect advice([Word.never_] + words) == advice(words).map(course => course.opposite())
  }
}

// What the words advise on the matter, or none if they aren't a single clause.
fn advice_of_one(words: [Word], matter: Matter) -> Course? {
  some([clause]) = parse(words) else return none
  advice_of(clause, matter)
}

test "whatever can be denied of each of two things can be denied of both, and the first decides" {
  things = Word.all.filter(word => word.thing is not none)
  for verb in Word.all.filter(word => word.verb is not none) {
    for denial in [[Word.never_, verb], [verb, Word.not_]] {
      for first in things.filter(thing => verb.can_take(thing)) {
        for second in things {
          both = denial[..] + [first, Word.and_, second]
          expect (parse(both) is some([_])) == verb.can_take(second)
          if not verb.can_take(second) { continue }
          for matter in Matter.all {
            alone = [first, second].filter_map(thing => advice_of_one(denial[..] + [thing], matter))
            expect advice_of_one(both, matter) == alone.first()
          }
        }
      }
    }
  }
}

test "a warning is never taken for encouragement" {
  expect says("love hurts") == [:refuse]
  expect says("forget love") == [:refuse]
  expect says("thrift lasts") == [:save]
}

test "every clause advises just what the phrasebook says that it does" {
  for saying in sayings {
    some([clause]) = parse(words_of(saying.words())) else panic("that isn't one clause")
    expect (clause.text(), Matter.all.map(matter => advice_of(clause, matter)))
      == (saying.text, Matter.all.map(matter => saying.advice_on(matter)))
  }
}
