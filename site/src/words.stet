// Every word that can be engraved, and the parts that each can play in a sentence.
import json { Json }

// Life asks each heir three questions: whether to marry, to spend, and to leave home.
pub type Matter = love | money | home

// An answer to one of those questions.
pub table Course | matter: Matter | is_yes: Bool {
  marry          | :love          | true
  refuse         | :love          | false
  spend          | :money         | true
  save           | :money         | false
  leave          | :home          | true
  stay           | :home          | false
}

pub table Course.opposite(self) -> Course {
  :marry  => :refuse
  :refuse => :marry
  :spend  => :save
  :save   => :spend
  :leave  => :stay
  :stay   => :leave
}

claim every course: Course {
  course.opposite().matter == course.matter and course.opposite().is_yes != course.is_yes
}

pub type Attitude = praise | blame

// A word that can play several parts is what lets one circle say several things.
// - `deed` is what it tells you to do when it stands alone, as in "Wander."
// - `thing` is what you'd do if you prized it. Someone who prizes gold saves.
// - `verb` is how it treats the thing after it, as in "Fear love."
// - `verdict` is how it judges the thing before it, as in "Love fades."
pub table Word | text: Str  | deed: Course? | thing: Course? | verb: Attitude? | verdict: Attitude? {
  love         | "love"     | :marry        | :marry         | :praise         | none
  marry        | "marry"    | :marry        | none           | none            | none
  wait         | "wait"     | :refuse       | none           | none            | none
  romance      | "romance"  | none          | :marry         | none            | none
  solitude     | "solitude" | none          | :refuse        | none            | none
  spend        | "spend"    | :spend        | none           | :blame          | none
  gamble       | "gamble"   | :spend        | none           | none            | none
  save         | "save"     | :save         | none           | :praise         | none
  gold         | "gold"     | none          | :save          | none            | none
  thrift       | "thrift"   | none          | :save          | none            | none
  luck         | "luck"     | none          | :spend         | none            | none
  go           | "go"       | :leave        | none           | :praise         | none
  leave        | "leave"    | :leave        | none           | :blame          | none
  wander       | "wander"   | :leave        | none           | none            | none
  travel       | "travel"   | :leave        | :leave         | none            | none
  stay         | "stay"     | :stay         | none           | :praise         | none
  home         | "home"     | none          | :stay          | none            | none
  family       | "family"   | none          | :stay          | none            | none
  keep         | "keep"     | none          | none           | :praise         | none
  seek         | "seek"     | none          | none           | :praise         | none
  trust        | "trust"    | none          | none           | :praise         | none
  follow       | "follow"   | none          | none           | :praise         | none
  fear         | "fear"     | none          | none           | :blame          | none
  shun         | "shun"     | none          | none           | :blame          | none
  forget       | "forget"   | none          | none           | :blame          | none
  lasts        | "lasts"    | none          | none           | none            | :praise
  heals        | "heals"    | none          | none           | none            | :praise
  fades        | "fades"    | none          | none           | none            | :blame
  lies         | "lies"     | none          | none           | none            | :blame
  hurts        | "hurts"    | none          | none           | none            | :blame
  never_       | "never"    | none          | none           | none            | none
  not_         | "not"      | none          | none           | none            | none
  and_         | "and"      | none          | none           | none            | none
  but          | "but"      | none          | none           | none            | none
  before       | "before"   | none          | none           | none            | none
}

pub Word is Json

// In millimetres. Each letter takes one, and so does the star that follows the word.
pub fn Word.width(self) -> Int { @text.size + 1 }

// Most verbs take any thing, but one can only spend gold, and only go home.
pub table Word.can_take(self, thing: Word) -> Bool {
  :spend or :save | :gold => true
  :spend or :save | _     => false
  :go or :stay    | :home => true
  :go or :stay    | _     => false
  _               | _     => true
}

// Looks up the words of a motto that's written in the source.
pub fn words_of(motto: Str) -> List<Word> {
  motto.words().list().map(text => {
    Word.all.first_where(word => word.text == text) else panic("there's no punch for this word")
  })
}

expect words_of("never go home") == [:never_, :go, :home]
expect words_of("never go home").map(word => word.width()) == [6, 3, 5]
