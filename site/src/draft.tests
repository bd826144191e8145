import ./families { Family, ashdowns, marrables }

// The Ashdowns' ring has seven words, and has to shrink for Ada.
fn sawn(touches: [Size]) -> Work {
  var draft = Draft(ashdowns.wedding_ring(), ashdowns.heirs[0])
  for position in touches { draft.saw(position) }
  draft.work
}

// The Marrables' ring has to grow by 11 mm for Kitty.
fn opened() -> Draft { Draft(marrables.wedding_ring(), marrables.heirs[0]) }

test "a stretch grows at either end, right round the circle" {
  expect sawn([2, 3, 1]) == :cut(1, 3)
  expect sawn([0, 6]) == :cut(6, 2) and sawn([6, 0]) == :cut(6, 2)
  expect sawn([0, 1, 2, 3, 4, 5, 6]) == :cut(0, 7)
}

test "touching an end of the stretch spares that word" {
  expect sawn([6, 0, 1, 6]) == :cut(0, 2)
  expect sawn([6, 0, 1, 1]) == :cut(6, 2)
  expect sawn([4, 4]) is :cut(_, 0)
}

test "touching any other word starts again from there" {
  expect sawn([1, 2, 5]) == :cut(5, 1)
  expect sawn([1, 2, 3, 2]) == :cut(2, 1)
}

test "the words that are shown as sawn are the ones that go" (touches: List<u8>) {
  var draft = Draft(ashdowns.wedding_ring(), ashdowns.heirs[0])
  for touch in touches { draft.saw(touch % 7) }
  for position, engraving in draft.ring.inscription {
    expect draft.is_sawn(position) != draft.inscription().has(engraving)
  }
}

test "a word is only punched if there's room for it" {
  var draft = opened()
  for word in [Word.never_, :wander, :stay, :go] { draft.punch(word) }
  expect draft.work == :engrave(0, [:never_, :stay]) and draft.room() == 0
}

test "new words move with the gold, and can be rubbed out one at a time" {
  var draft = opened()
  for word in [Word.go, :but, :go] { draft.punch(word) }
  draft.open_at(4)
  draft.rub_out(0)
  expect draft.work == :engrave(4, [:but, :go]) and draft.room() == 4
}

test stage_of {
  :cut(0, 0)         => :empty
  :cut(4, 0)         => :empty
  :engrave(0, [])    => :empty
  :engrave(2, [])    => :joint_chosen
  :cut(0, 1)         => :words_changed
  :engrave(0, [:go]) => :words_changed
}
