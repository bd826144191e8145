// The old master's advice: the best work that there is for the heir who's at the bench. He
// doesn't think about the heirs to come.
import ./chronicle { Life }
import ./draft { Draft }
import ./ring { Work }
import ./words { Matter, Word }

// Every run of words that takes no more than `room` millimetres, including the empty one. Their
// number doubles with each millimetre or so, but Family's `where` keeps the added gold to 13 mm.
fn runs_within(room: Int) -> List<List<Word>> {
  claim every words: List<Word> { words.sum(word => word.width()) > room or result.has(words) }
  decreases room

  var runs: List<List<Word>> = [[]]
  for at, first in Word.all {
    invariant every words: List<Word> {
      words.sum(word => word.width()) > room
        or (words.size > 0 and Int(words[0]) >= at)
        or runs.has(words)
    }

    if first.width() > room { continue }
    rests = runs_within(room - first.width())
    longer = rests.map(rest => [first] + rest)

    // A run that starts with this word is the word, and then a run that fits in what's left.
    prove every words: List<Word> {
      words.first() != first or words.sum(word => word.width()) > room or longer.has(words)
    } by {
      if words.first() == first { prove [first] + words[1..] == words }
    }

    runs.append(longer)
  }

  runs
}

fn cuts(size: Size) -> List<Work> {
  claim every work: Work {
    if work is :cut(from, count) and from < max(size, 1) and count <= size { result.has(work) }
  }

  var works = List<Work>()
  for count in 0..=size {
    invariant every work: Work {
      if work is :cut(at, fewer) and at < max(size, 1) and fewer < count { works.has(work) }
    }

    works.append(List.filled_by(max(size, 1), from => Work.cut(from, count)))
  }

  works
}

fn engravings(runs: [List<Word>], joints: Size) -> List<Work> {
  claim every words in runs {
    every joint in 0..joints { result.has(:engrave(joint, words)) }
  }

  var works = List<Work>()
  for words in runs {
    works.append(List.filled_by(joints, joint => Work.engrave(joint, words)))
  }

  works
}

// All the work that could be accepted, with the least drastic first.
fn works_to_try(draft: Draft) -> List<Work> {
  claim every work: Work {
    draft.ring.refusal(draft.heir.girth, work) is not none or result.has(work)
  }

  size = draft.ring.inscription.size
  if draft.work is :cut(_, _) { return cuts(size) }

  runs = runs_within(draft.added_gold()).sorted_by(run => run.size)
  works = engravings(runs, max(size, 1))

  // An engraving is only accepted at one of these joints, and if it's one of these runs.
  prove every work: Work {
    draft.ring.refusal(draft.heir.girth, work) is not none or works.has(work)
  } by {
    if draft.ring.refusal(draft.heir.girth, work) is none and work is :engrave(joint, words) {
      prove joint < max(size, 1) and words.sum(word => word.width()) <= draft.added_gold()
    }
  }

  works
}

// How many of the heir's choices would go well after the work, or none if it would be refused.
fn blessings_from(draft: Draft, work: Work) -> Int? {
  claim (result is none) == (draft.ring.refusal(draft.heir.girth, work) is not none)

  (ring, heir) = (draft.ring, draft.heir)
  if ring.refusal(heir.girth, work) is not none { return none }
  Life(heir, ring.inscription_after(work, heir.generation)).blessings()
}

pub data Suggestion { work: Work, blessings: Int }

pub fn suggestion_for(draft: Draft) -> Suggestion? {
  // His work is always accepted, and goes just as well as he says.
  claim if result is some(it) {
    draft.ring.refusal(draft.heir.girth, it.work) is none
      and it.blessings
        == Life(draft.heir, draft.ring.inscription_after(it.work, draft.heir.generation))
          .blessings()
  }

  // No work at all would go better, so if he falls short, it's the ring that has to change.
  claim every work: Work {
    if blessings_from(draft, work) returns value and value is some(blessings) {
      result is some(it) and blessings <= it.blessings
    }
  }

  var best: Suggestion? = none
  for work in works_to_try(draft) {
    blessings = blessings_from(draft, work) else continue
    if best is some(other) and other.blessings >= blessings { continue }
    best = Suggestion { work, blessings }
    if blessings == Matter.all.size { break }
  }

  best
}
