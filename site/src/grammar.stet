// Which runs of words are sentences. A sentence is one or more clauses, and "and" or "but" may
// stand between two of them.
import ./words { Word }

// A place in a clause. A rival is a thing that's set against the first, as gold is in "Seek love,
// not gold."
pub type Slot = deed | verb | thing | rival | verdict | never_ | not_ | and_ | before

// Where words could be divided in several ways, the earlier form wins. So a verb takes an object if
// it can, and a second if it can, and "never" belongs to what follows it if it can.
pub table Form  | slots: List<Slot>                       | is_denial: Bool {
  both          | [:verb, :thing, :and_, :thing]          | false
  never_both    | [:never_, :verb, :thing, :and_, :thing] | true
  both_not      | [:verb, :not_, :thing, :and_, :thing]   | true
  contrast      | [:verb, :thing, :not_, :rival]          | false
  preference    | [:verb, :thing, :before, :rival]        | false
  ranking       | [:thing, :before, :rival]               | false
  proverb       | [:thing, :verdict]                      | false
  proverb_never | [:thing, :never_, :verdict]             | true
  proverb_not   | [:thing, :verdict, :not_]               | true
  order         | [:verb, :thing]                         | false
  never_order   | [:never_, :verb, :thing]                | true
  order_not     | [:verb, :not_, :thing]                  | true
  order_never   | [:verb, :thing, :never_]                | true
  deed          | [:deed]                                 | false
  never_deed    | [:never_, :deed]                        | true
  deed_not      | [:deed, :not_]                          | true
  deed_never    | [:deed, :never_]                        | true
}

fn Slot.admits(self, word: Word) -> Bool {
  match self {
    :deed => word.deed is not none
    :verb => word.verb is not none
    :thing | :rival => word.thing is not none
    :verdict => word.verdict is not none
    :never_ => word == :never_
    :not_ => word == :not_
    :and_ => word == :and_
    :before => word == :before
  }
}

// Whether the words are exactly one clause of this form.
pub fn Form.fits(self, words: [Word]) -> Bool {
  if words.size != @slots.size { return false }
  verb = @slots.find(:verb)

  for i, slot in @slots {
    if not slot.admits(words[i]) { return false }
    if slot is :thing | :rival and verb is some(at) and not words[at].can_take(words[i]) {
      return false
    }
  }

  true
}

// `link` is the "and" or "but" that follows the clause.
pub type Clause {
  pub readonly form: Form,
  pub readonly words: List<Word>,
  pub readonly link: Word?,
}
  claim @form.fits(@words)
  // No word that means something is passed off as a link.
  claim if @link is some(link) { link is :and_ | :but }

fn is_link(word: Word) -> Bool { word is :and_ | :but }

// The definition of a sentence, which `parse` is held to.
pub spec fn is_sentence(words: [Word]) -> Bool {
  decreases words.size

  any form: Form {
    form.slots.size <= words.size and form.fits(words[..form.slots.size]) and {
      rest = words[form.slots.size..]
      rest.is_empty() or is_sentence(if is_link(rest[0]) { rest[1..] } else { rest })
    }
  }
}

pub spec fn words_in(clauses: [Clause]) -> [Word] {
  clauses.flat_map(clause => if clause.link is some(link) {
    clause.words + [link]
  } else {
    clause.words
  })
}

// Divides the words into clauses, or gives none if they aren't a sentence.
pub fn parse(words: [Word]) -> List<Clause>? {
  claim (result is not none) == is_sentence(words)
  claim if result is some(clauses) { words_in(clauses) == words }
  decreases words.size

  for form in Form.all {
    size = form.slots.size
    if size > words.size or not form.fits(words[..size]) { continue }

    rest = words[size..]
    if rest.is_empty() { return [Clause { form, words: words[..size], link: none }] }

    link = if is_link(rest[0]) { some(rest[0]) } else { none }
    if parse(if link is none { rest } else { rest[1..] }) is some(others) {
      return [Clause { form, words: words[..size], link }] + others
    }
  }

  none
}

// The clause in small letters, with a comma before a rival "not".
pub fn Clause.text(self) -> Text {
  text = @words.map(word => word.text).join(" ")
  if @form == :contrast { text.replace(" not", ", not") } else { text }
}

pub fn capitalized(text: Str) -> Text {
  if text.is_empty() { "" } else { text[..1].upper_ascii() + text[1..] }
}

// A ring has no punctuation, so the reader supplies it. This gives one phrase for each clause.
pub fn phrases(clauses: [Clause]) -> List<Text> {
  var phrases = List<Text>(), lead = ""
  for i, clause in clauses {
    mark = if clause.link is not none { "," } else if i + 1 < clauses.size { ";" } else { "." }
    phrase = lead + clause.text() + mark
    phrases.push(if i == 0 { capitalized(phrase) } else { phrase })
    lead = if clause.link is some(link) { "{link.text} " } else { "" }
  }

  phrases
}

pub fn punctuated(clauses: [Clause]) -> Text { phrases(clauses).join(" ") }
