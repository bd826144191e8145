// Which runs of words are sentences. A sentence is one or more clauses, and "and" or "but" may
// stand between two of them.
import ./words { Word }

// A place in a clause. A rival is a thing that's set against the first, as gold is in "Seek love,
// not gold."
pub type Slot = deed | verb | thing | rival | verdict | never_ | not_ | and_ | before

// Where words could be divided in several ways, the earlier form wins. So a verb takes an object if
// it can, and a second if it can, and "never" belongs to what follows it if it can.
pub table Form  | slots: List<Slot>                       | is_denial: Bool {
  both          | [:verb, :thing, :and_, :thing]          | false
  never_both    | [:never_, :verb, :thing, :and_, :thing] | true
  both_not      | [:verb, :not_, :thing, :and_, :thing]   | true
  contrast      | [:verb, :thing, :not_, :rival]          | false
  preference    | [:verb, :thing, :before, :rival]        | false
  ranking       | [:thing, :before, :rival]               | false
  proverb       | [:thing, :verdict]                      | false
  proverb_never | [:thing, :never_, :verdict]             | true
  proverb_not   | [:thing, :verdict, :not_]               | true
  order         | [:verb, :thing]                         | false
  never_order   | [:never_, :verb, :thing]                | true
  order_not     | [:verb, :not_, :thing]                  | true
  order_never   | [:verb, :thing, :never_]                | true
  deed          | [:deed]                                 | false
  never_deed    | [:never_, :deed]                        | true
  deed_not      | [:deed, :not_]                          | true
  deed_never    | [:deed, :never_]                        | true
}

fn Slot.admits(self, word: Word) -> Bool {
  match self {
    :deed => word.deed is not none
    :verb => word.verb is not none
    :thing | :rival => word.thing is not none
    :verdict => word.verdict is not none
    :never_ => word == :never_
    :not_ => word == :not_
    :and_ => word == :and_
    :before => word == :before
  }
}

// Whether the words are exactly one clause of this form.
pub fn Form.fits(self, words: [Word]) -> Bool {
  if words.size != @slots.size { return false }
  verb = @slots.find(:verb)

  for i, slot in @slots {
    if not slot.admits(words[i]) { return false }
    if slot is :thing | :rival and verb is some(at) and not words[at].can_take(words[i]) {
      return false
    }
  }

  true
}

// `link` is the "and" or "but" that follows the clause.
pub type Clause {
  pub readonly form: Form,
  pub readonly words: List<Word>,
  pub readonly link: Word?,
}
  claim @form.fits(@words)
  // No word that means something is passed off as a link.
  claim if @link is some(link) { link is :and_ | :but }

fn is_link(word: Word) -> Bool { word is :and_ | :but }

// The definition of a sentence, which `parse` is held to.
pub spec fn is_sentence(words: [Word]) -> Bool {
  decreases words.size

  any form: Form {
    form.slots.size <= words.size and form.fits(words[..form.slots.size]) and {
      rest = words[form.slots.size..]
      rest.is_empty() or is_sentence(if is_link(rest[0]) { rest[1..] } else { rest })
    }
  }
}

pub spec fn words_in(clauses: [Clause]) -> [Word] {
  clauses.flat_map(clause => if clause.link is some(link) {
    clause.words + [link]
  } else {
    clause.words
  })
}

// Divides the words into clauses, or gives none if they aren't a sentence.
pub fn parse(words: [Word]) -> List<Clause>? {
  claim (result is not none) == is_sentence(words)
  claim if result is some(clauses) { words_in(clauses) == words }
  decreases words.size

  for form in Form.all {
    size = form.slots.size
    if size > words.size or not form.fits(words[..size]) { continue }

    rest = words[size..]
    if rest.is_empty() { return [Clause { form, words: words[..size], link: none }] }

    link = if is_link(rest[0]) { some(rest[0]) } else { none }
    if parse(if link is none { rest } else { rest[1..] }) is some(others) {
      return [Clause { form, words: words[..size], link }] + others
    }
  }

  none
}

// A word that would do in the slot, in a clause that has this verb.
fn Slot.filler(self, verb: Word?) -> Word {
  match self {
    :deed => :wait
    :verb => :keep
    :thing | :rival => if verb is some(:go | :stay) { :home } else { :gold }
    :verdict => :lasts
    :never_ => :never_
    :not_ => :not_
    :and_ => :and_
    :before => :before
  }
}

// Words that would finish a clause of this form, or none if it can't begin with these.
fn Form.ending_for(self, words: [Word]) -> List<Word>? {
  require words.size <= @slots.size
  claim if result is some(ending) { @fits(words + ending) }
  claim every clause: List<Word> {
    if @fits(clause) and clause[..words.size] == words { result is not none }
  }

  verb = if @slots.find(:verb) is some(at) { words.get(at) } else { none }
  ending = @slots[words.size..].map(slot => slot.filler(verb))
  if @fits(words + ending) { ending } else { none }
}

// Whether the words are a sentence whose first clause can be of this form.
spec fn opens_with(words: [Word], form: Form) -> Bool {
  form.slots.size <= words.size and form.fits(words[..form.slots.size]) and {
    rest = words[form.slots.size..]
    rest.is_empty() or is_sentence(if is_link(rest[0]) { rest[1..] } else { rest })
  }
}

// Words that would make these a sentence, or none if no sentence of any length begins with them.
fn ending_for(words: [Word]) -> List<Word>? {
  claim if result is some(ending) { is_sentence(words + ending) }
  claim every sentence: List<Word> {
    if is_sentence(sentence) and sentence.starts_with(words) { result is not none }
  }

  decreases words.size

  for at, form in Form.all {
    invariant every sentence: List<Word> {
      every tried in Form.all[..at] {
        not (sentence.starts_with(words) and opens_with(sentence, tried))
      }
    }

    size = form.slots.size
    if words.size <= size {
      if form.ending_for(words) is some(ending) { return ending }
    } else if form.fits(words[..size]) {
      rest = words[(if is_link(words[size]) { size + 1 } else { size })..]
      if ending_for(rest) is some(ending) { return ending }
    }
  }

  none
}

// The position of the first word that no sentence could have after the words before it.
pub fn first_stray_word(words: [Word]) -> Size? {
  claim if result is some(at) {
    at < words.size and every sentence: List<Word> {
      not (is_sentence(sentence) and sentence.starts_with(words[..at + 1]))
    }
  }

  // Up to each word before it, there's a way to finish the sentence.
  claim every at in 0..(result else words.size) {
    any ending: List<Word> { is_sentence(words[..at + 1] + ending) }
  }

  for at in 0..words.size {
    if ending_for(words[..at + 1]) is none { return at }
  }

  none
}

// The clause in small letters, with a comma before a rival "not".
pub fn Clause.text(self) -> Text {
  text = @words.map(word => word.text).join(" ")
  if @form == :contrast { text.replace(" not", ", not") } else { text }
}

pub fn capitalized(text: Str) -> Text {
  if text.is_empty() { "" } else { text[..1].upper_ascii() + text[1..] }
}

// A ring has no punctuation, so the reader supplies it. This gives one phrase for each clause.
pub fn phrases(clauses: [Clause]) -> List<Text> {
  var phrases = List<Text>(), lead = ""
  for i, clause in clauses {
    mark = if clause.link is not none { "," } else if i + 1 < clauses.size { ";" } else { "." }
    phrase = lead + clause.text() + mark
    phrases.push(if i == 0 { capitalized(phrase) } else { phrase })
    lead = if clause.link is some(link) { "{link.text} " } else { "" }
  }

  phrases
}

pub fn punctuated(clauses: [Clause]) -> Text { phrases(clauses).join(" ") }
