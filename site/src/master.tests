import ./chronicle { Chronicle }
import ./families { Family, ashdowns, the_four }
import ./plain_game { random_game }
import ./samples { sample_family }

test "the master cuts the one word that keeps Ada at home" {
  draft = Draft(ashdowns.wedding_ring(), ashdowns.heirs[0])
  expect suggestion_for(draft) == Suggestion { work: :cut(2, 1), blessings: 3 }
}

test "his work is always accepted, and does what he says" {
  set_time_limit(120s)
  family = each(the_four)
  var works = List<Work>(), promised = 0
  for heir in family.heirs {
    suggestion =
      suggestion_for(Draft(Chronicle(family, works).ring(), heir)) else panic("he's stuck")
    works.push(suggestion.work)
    promised += suggestion.blessings
  }

  chronicle = Chronicle(family, works)
  expect chronicle.next_heir() is none and chronicle.blessings() == promised
}

// When he falls short he blames an earlier resizing, and a first heir has had none.
test "he always does his best by the first heir" {
  family = each(the_four)
  expect suggestion_for(Draft(family.wedding_ring(), family.heirs[0]))?.blessings == 3
}

// The page counts on this, and panics if he has nothing to suggest.
test "he finds some work, whatever was done before" (pick: u32, seed: u64, served: u8) {
  family = sample_family(pick)
  works = random_game(family, seed).map(turn => turn.work)
  chronicle = Chronicle(family, works[..served % 6])
  heir = chronicle.next_heir() else panic("there are six heirs")
  expect suggestion_for(Draft(chronicle.ring(), heir)) is not none
}

test "he doesn't blame an earlier resizing for a ring that can still go wholly well" {
  (works, better) = each(
    (
      [Work.cut(0, 1), :engrave(2, [:shun, :thrift]), :cut(0, 2)],
      Work.engrave(0, [:not_, :gold, :and_]),
    ),
    (
      [Work.cut(0, 2), :engrave(0, [:family, :fear]), :cut(5, 2)],
      Work.engrave(2, [:romance, :not_]),
    ),
    ([Work.cut(4, 1), :engrave(5, [:lies]), :cut(2, 2)], Work.engrave(2, [:go, :not_, :gold])),
  )

  walter = ashdowns.heirs[3]
  expect Chronicle(ashdowns, works + [better]).chapters[3].life.blessings() == 3
  expect suggestion_for(Draft(Chronicle(ashdowns, works).ring(), walter))?.blessings == 3
}

// The page waits while he thinks. Family's `where` allows just these steps in size.
test "no heir's added gold gives him more than 2,500 runs of words to try" {
  expect runs_within(each(6..=13)).size <= 2500
}
