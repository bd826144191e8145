// Where each word and letter goes in a drawing of the ring. Angles are in degrees, clockwise from
// the top, and the ring's centre is at the origin.
import ./draft { Draft }
import ./reading { Reading }
import ./ring { Engraving, Ring, width_of }

// A length of gold. It holds one word, unless it's bare. `generation` is when the gold was added.
pub data Piece { engraving: Engraving?, generation: Int, from: F64, to: F64 }

pub fn Piece.middle(self) -> F64 { (@from + @to) / 2.0 }

pub data Band { girth: Int, pieces: List<Piece> }

// Shares `length` millimetres of gold among the words, and spreads what they don't need evenly.
fn Band.add_gold(edit self, length: Int, words: [Engraving], generation: Int) {
  degrees_per_mm = 360.0 / F64(@girth)
  var from = @pieces.last()?.to else 0.0
  if words.is_empty() {
    @pieces.push(Piece {
      engraving: none,
      generation,
      from,
      to: from + F64(length) * degrees_per_mm,
    })

    return
  }

  spare = F64(length - width_of(words)) / F64(words.size)
  for engraving in words {
    to = from + (F64(engraving.word.width()) + spare) * degrees_per_mm
    @pieces.push(Piece { engraving, generation: engraving.generation, from, to })
    from = to
  }
}

pub fn Band.of(ring: Ring) -> Band {
  var band = Band { girth: ring.girth, pieces: [] }
  band.add_gold(ring.girth, ring.inscription, 0)
  band
}

// The ring as it lies on the bench. Added gold is centred where its joint was, so that the joint
// which someone chooses opens under their finger.
pub fn Band.on_bench(draft: Draft) -> Band {
  closed = Band.of(draft.ring)
  :engrave(joint, _) = draft.work else return closed

  inscription = draft.inscription()
  old_words = draft.ring.inscription.size
  var band = Band { girth: draft.heir.girth, pieces: [] }
  band.add_gold(draft.ring.girth, inscription[..old_words], 0)
  band.add_gold(draft.added_gold(), inscription[old_words..], draft.heir.generation)

  turn = closed.pieces[joint].from + 180.0 * F64(draft.added_gold()) / F64(band.girth)
  for edit piece in band.pieces {
    piece.from += turn
    piece.to += turn
  }

  band
}

// The radius of the line that the letters sit on.
pub fn Band.radius(self) -> F64 { 84.0 + 2.9 * F64(@girth) }

// How far to turn the band to bring the place where a reading starts to the top.
pub fn Band.turn_to(self, reading: Reading?) -> F64 {
  if reading is some(chosen) { -@pieces[chosen.start].from } else { 0.0 }
}

// The angle of the joint before a word.
pub fn Band.angle_of(self, engraving: Engraving) -> F64 {
  piece = @pieces.first_where(it => it.engraving == engraving)
  piece?.from else panic("the word isn't on the band")
}

pub data Letter { text: Text, angle: F64 }

// Roughly how wide a capital is, so that an I isn't left adrift and an M isn't crowded.
table breadth(letter: Char) -> F64 {
  'I'                      => 0.6
  'F' or 'S'               => 0.87
  'E' or 'L' or 'T' or 'P' => 0.94
  'M' or 'W'               => 1.3
  else                     => 1.06
}

// The star ends its piece, just clear of the joint so that a saw never splits it.
pub fn Band.star_angle(self, piece: Piece) -> F64 { piece.to - 0.25 * 360.0 / F64(@girth) }

// A word's letters take a millimetre each on average, and are centred between two stars.
pub fn Band.letters(self, piece: Piece) -> List<Letter> {
  engraving = piece.engraving else return []
  capitals = engraving.word.text.upper_ascii()
  span = F64(capitals.size) * 360.0 / F64(@girth)

  var whole = 0.0
  for letter in capitals.chars { whole += breadth(letter) }

  var letters = List<Letter>(), from = piece.middle() - span / 2.0 - (piece.to - @star_angle(piece))
  for letter in capitals.chars {
    share = span * breadth(letter) / whole
    letters.push(Letter { text: "{letter}", angle: from + share / 2.0 })
    from += share
  }

  letters
}

// A place in a path, as "x y".
pub fn point(radius: F64, angle: F64) -> Text {
  radians = angle.to_radians()
  "{(radius * radians.sin()).to_fixed(2)} {(-radius * radians.cos()).to_fixed(2)}"
}

// The outline of the piece between two radii. Each arc is drawn in halves, since SVG can't draw a
// whole circle as one.
pub fn Piece.outline(self, inner: F64, outer: F64) -> Text {
  (out, back) = ("A {outer} {outer} 0 0 1", "A {inner} {inner} 0 0 0")
  "M {point(outer, @from)} {out} {point(outer, @middle())} {out} {point(outer, @to)} "
    + "L {point(inner, @to)} {back} {point(inner, @middle())} {back} {point(inner, @from)} Z"
}
