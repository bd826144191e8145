// What a founder types and punches, and whether it's all in order.
import ./grammar { first_stray_word, is_sentence, parse }
import ./names { Names }
import ./ring { Girth, Ring }
import ./words { Word }

const longest_motto = 56

pub type Motto = List<Word> where it.sum(word => word.width()) <= longest_motto

pub data Wedding { names: Names = Names {}, motto: Motto = [] }

pub fn Wedding.width(self) -> Int { @motto.sum(word => word.width()) }

pub fn Wedding.girth(self) -> Girth { max(@width(), 34) }

pub fn Wedding.ring(self) -> Ring {
  Ring(@girth(), @motto) catch _ { panic("the motto doesn't fit its band") }
}

// How many more millimetres of words could be punched.
pub fn Wedding.room(self) -> Int { longest_motto - @width() }

pub fn Wedding.punch(edit self, word: Word) {
  spec fits = (old @motto).sum(it => it.width()) + word.width() <= 56
  claim if fits { @motto == old @motto + [word] } else { @motto == old @motto }

  if word.width() <= @room() { @motto.push(word) }
}

pub fn Wedding.rub_out(edit self, place: Size) {
  claim if place < old @motto.size { @motto == (old @motto)[..place] + (old @motto)[place + 1..] }

  if place < @motto.size { _ = @motto.remove(place) }
}

pub type MottoFault = empty | stray(at: Size) | unfinished

pub fn Wedding.motto_fault(self) -> MottoFault? {
  claim (result is none) == is_sentence(@motto)

  if parse(@motto) is not none { return none }
  if @motto.is_empty() { return :empty }
  if first_stray_word(@motto) is some(at) { :stray(at) } else { :unfinished }
}

pub fn Wedding.is_in_order(self) -> Bool { @motto_fault() is none and @names.are_in_order() }
