// The old master's advice: the best work that he can find for the heir who's at the bench. He
// doesn't think about the heirs to come.
import ./chronicle { Life }
import ./draft { Draft }
import ./ring { Work }
import ./words { Matter, words_of }

// He uses one short word for each job, and at most two of them, which keeps the search quick.
const favourites = words_of(
  "never not marry wait spend save go stay leave love gold luck home keep fear lasts lies but"
)

// The least drastic work comes first.
fn works_to_try(draft: Draft) -> List<Work> {
  size = draft.ring.inscription.size
  places = max(size, 1)
  var works = List<Work>()
  if draft.work is :cut(_, _) {
    for count in 0..=size {
      for from in 0..places { works.push(:cut(from, count)) }
    }

    return works
  }

  for word in favourites {
    for joint in 0..places { works.push(:engrave(joint, [word])) }
  }

  for first in favourites {
    for second in favourites {
      for joint in 0..places { works.push(:engrave(joint, [first, second])) }
    }
  }

  works
}

// How many of the heir's choices would go well after the work, or none if it would be refused.
fn blessings_from(draft: Draft, work: Work) -> Int? {
  claim (result is none) == (draft.ring.refusal(draft.heir.girth, work) is not none)

  (ring, heir) = (draft.ring, draft.heir)
  if ring.refusal(heir.girth, work) is not none { return none }
  Life(heir, ring.inscription_after(work, heir.generation)).blessings()
}

pub data Suggestion { work: Work, blessings: Int }

pub fn suggestion_for(draft: Draft) -> Suggestion? {
  // His work is always accepted, and goes just as well as he says.
  claim if result is some(it) {
    draft.ring.refusal(draft.heir.girth, it.work) is none
      and it.blessings
        == Life(draft.heir, draft.ring.inscription_after(it.work, draft.heir.generation))
          .blessings()
  }

  // No work at all would go better, so if he falls short, it's the ring that has to change.
  claim every work: Work {
    if blessings_from(draft, work) returns value and value is some(blessings) {
      result is some(it) and blessings <= it.blessings
    }
  }

  var best: Suggestion? = none
  for work in works_to_try(draft) {
    blessings = blessings_from(draft, work) else continue
    if best is some(other) and other.blessings >= blessings { continue }
    best = Suggestion { work, blessings }
    if blessings == Matter.all.size { break }
  }

  best
}
