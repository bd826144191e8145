import ./words { words_of }

// The words take 6 + 6 + 5 + 5 + 5 + 6 + 5 = 38 mm.
fn wedding_ring() -> Ring { Ring(40, words_of("never leave home keep gold trust love")) }

fn text_of(ring: Ring) -> Text { ring.inscription.map(it => it.word.text).join(" ") }

test "a motto that's longer than the band can't be engraved" {
  expect Ring(37, words_of("never leave home keep gold trust love")) fails :too_long(1)
}

test "a cut may run over the end of the list, since the circle has none" {
  expect text_of(wedding_ring().resized(34, :cut(6, 2), 1)) == "leave home keep gold trust"
}

test "a cut has to take a word, even if they'd all fit" {
  expect wedding_ring().resized(39, :cut(0, 0), 1) fails :nothing_done
}

test "a cut has to leave no more than the new band holds" {
  ring = Ring(46, words_of("never leave home keep gold trust love wander"))
  expect ring.resized(39, :cut(2, 1), 1) fails :too_long(1)
  expect ring.resized(39, :cut(0, 1), 1).girth == 39
}

test "every word can be cut, and a plain band can still be resized both ways" {
  plain = wedding_ring().resized(36, :cut(3, 7), 1)
  expect plain.resized(34, :cut(0, 0), 2).inscription.is_empty()
  expect text_of(plain.resized(44, :engrave(0, [:wander]), 2)) == "wander"
}

test "new words go in at one joint, and remember who they were engraved for" {
  ring = wedding_ring().resized(47, :engrave(3, [:but, :go]), 4)
  expect text_of(ring) == "keep gold trust love never leave home but go"
  expect ring.inscription.map(it => it.generation) == [0, 0, 0, 0, 0, 0, 0, 4, 4]
}

test "new words have to fit in the added gold, though the old band has some to spare" {
  expect wedding_ring().resized(46, :engrave(3, [:but, :go]), 1) fails :too_long(1)
  expect wedding_ring().resized(46, :engrave(3, []), 1) fails :nothing_done
}

test "work is refused if it's of the wrong kind, or in a place that isn't there" {
  expect wedding_ring().resized(46, :cut(0, 1), 1) fails :wrong_tool
  expect wedding_ring().resized(34, :engrave(0, [:go]), 1) fails :wrong_tool
  expect wedding_ring().resized(34, :cut(7, 1), 1) fails :no_such_place
  expect wedding_ring().resized(34, :cut(0, 8), 1) fails :no_such_place
  expect wedding_ring().resized(46, :engrave(7, [:go]), 1) fails :no_such_place
}
