import ./families { Family, ashdowns }
import ./words { Word, words_of }

fn spans(band: Band) -> List<Text> {
  band.pieces.map(piece => "{piece.from.to_fixed(0)} to {piece.to.to_fixed(0)}")
}

test "spare gold is shared evenly among the words" {
  // A millimetre is 10 degrees. The words take 3, 7 and 5 mm, which leaves 7 to spare for each.
  expect spans(Band.of(Ring(36, words_of("go wander love"))))
    == ["0 to 100", "100 to 240", "240 to 360"]
}

test "added gold is centred on its joint, and takes its share of the circle" {
  // Jasper's 48 mm is 12 more than this ring, which is a quarter of the circle.
  var draft = Draft(Ring(36, words_of("go wander love")), ashdowns.heirs[1])
  draft.open_at(1)
  band = Band.on_bench(draft)
  expect spans(band) == ["145 to 250", "250 to 340", "340 to 415", "415 to 505"]
  expect band.pieces[3].generation == 2 and band.pieces[3].middle().is_near(460.0, 0.001)
}

test "a plain band is one bare piece" {
  band = Band.of(Ring(40, []))
  expect spans(band) == ["0 to 360"] and band.letters(band.pieces[0]).is_empty()
}

test "every word's letters stay on its own piece, even on a full band" {
  word = each(Word.all)
  count = 33.floor_div(word.width()) + 1
  band = Band.of(Ring(count * word.width(), List.filled(count, word)))
  for piece in band.pieces {
    letters = band.letters(piece)
    expect letters.map(letter => letter.text).join("") == word.text.upper_ascii()
    expect letters.all(letter => piece.from < letter.angle < piece.to)
  }
}

expect point(100.0, 90.0).starts_with("100.00 ") and point(100.0, 180.0) == "0.00 100.00"
