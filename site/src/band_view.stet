// The ring, seen from above: its rim, and the wall inside where the words are.
import ./band { Band, Piece }
import ./ring { Engraving }

// How far the wall reaches on each side of the letters, and how far the rim reaches beyond them.
pub const wall = 25.0
pub const rim = 41.0

// The light on the metal. Every drawing of a ring refers to these, so the page draws them once.
pub view Lighting() {
  <svg class="lighting" aria-hidden="true">
    <defs>
      <linearGradient
        id="wall-light"
        gradientUnits="userSpaceOnUse"
        x1="-200"
        y1="-220"
        x2="200"
        y2="220"
      >
        <stop offset="0" stop-color="#3a2000" stop-opacity="0.34"/>
        <stop offset="0.3" stop-color="#fff" stop-opacity="0.04"/>
        <stop offset="0.48" stop-color="#fff" stop-opacity="0.42"/>
        <stop offset="0.66" stop-color="#3a2000" stop-opacity="0.2"/>
        <stop offset="1" stop-color="#fff" stop-opacity="0.3"/>
      </linearGradient>
      <linearGradient
        id="rim-light"
        gradientUnits="userSpaceOnUse"
        x1="-200"
        y1="-220"
        x2="200"
        y2="220"
      >
        <stop offset="0" stop-color="#fff" stop-opacity="0.75"/>
        <stop offset="0.28" stop-color="#fff" stop-opacity="0.15"/>
        <stop offset="0.5" stop-color="#3a2000" stop-opacity="0.4"/>
        <stop offset="0.72" stop-color="#fff" stop-opacity="0.5"/>
        <stop offset="1" stop-color="#3a2000" stop-opacity="0.45"/>
      </linearGradient>
    </defs>
  </svg>
}

// The pieces whose words are `sawn` are drawn lifted out of the band.
pub view BandDrawing(band: Band, sawn: [Engraving] = []) {
  <g class="band" aria-hidden="true">
    for i, piece in band.pieces key i {
      <g
        class="piece"
        class.sawn={piece.engraving is some(it) and sawn.has(it)}
        style.--angle="{piece.middle()}deg"
      >
        <Gold band={band} piece={piece}/>
        if piece.engraving is not none { <Lettering band={band} piece={piece}/> }
      </g>
    }
  </g>
}

view Gold(band: Band, piece: Piece) {
  radius = band.radius()

  <g class="gold gold-{piece.generation}">
    <path class="metal" d={piece.outline(radius - wall, radius + rim)}/>
    <path class="wall" d={piece.outline(radius - wall, radius + wall)}/>
    <path class="rim" d={piece.outline(radius + wall, radius + rim)}/>
    <path class="edge" d={piece.outline(radius + wall - 2.0, radius + wall)}/>
    <path class="edge" d={piece.outline(radius - wall, radius - wall + 3.0)}/>
  </g>
}

view Lettering(band: Band, piece: Piece) {
  <g class="lettering">
    for i, letter in band.letters(piece) key i {
      <text transform="rotate({letter.angle})" y={11.0 - band.radius()}>{letter.text}</text>
    }
    <path
      transform="rotate({band.star_angle(piece)}) translate(0 {-band.radius()})"
      d="M0 -5 Q1 -1 5 0 Q1 1 0 5 Q-1 1 -5 0 Q-1 -1 0 -5Z"
    />
  </g>
}
