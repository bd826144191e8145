// The large ring, with the heir's reading in the middle and a pointer to where it starts.
import ./band { Band, point }
import ./band_view { BandDrawing, wall }
import ./chronicle { Life }
import ./grammar { phrases }
import ./reading { readings_of }
import ./ring { Engraving }

// `inscription` is what the heir reads. The band may also show words that are being sawn out.
pub view Dial(
  band: Band,
  sawn: [Engraving],
  inscription: [Engraving],
  life: Life,
  turn: F64,
  caption: Str,
  children: view(),
) {
  inside = band.radius() - wall - 13.0

  // The picture grows more slowly than the ring does, so a larger ring looks larger.
  reach = 172.0 + 0.62 * band.radius()

  <div class="dial" style.--hole={inside / reach} style.--words={max(inscription.size, 1)}>
    <svg viewBox="{-reach} {-reach} {2.0 * reach} {2.0 * reach}" role="group" aria-label="The ring">
      <g class="turntable" style.rotate="{turn}deg">
        <BandDrawing band={band} sawn={sawn}/>
        for reading in readings_of(life.circle) key reading.start {
          angle = band.angle_of(inscription[reading.start])
          if life.reading?.start == reading.start {
            <Pointer radius={inside} angle={angle}/>
          } else {
            <circle class="pearl" transform="rotate({angle})" cy={-inside} r="4.5"/>
          }
        }
        children()
      </g>
    </svg>
    <p class="middle" role="status">
      <span class="eyebrow">{caption}</span>
      if life.reading is some(reading) {
        <span class="advice">
          for i, phrase in phrases(reading.clauses) key i { <span>{phrase}</span> " " }
        </span>
      } else {
        <span class="advice none">"No advice at all."</span>
      }
    </p>
  </div>
}

view Pointer(radius: F64, angle: F64) {
  <g class="pointer" transform="rotate({angle})">
    <circle cy={-radius} r="7"/>
    <path d="M {point(radius, 0.0)} A {radius} {radius} 0 0 1 {point(radius, 26.0)}"/>
    <path transform="translate({point(radius, 26.0)}) rotate(26)" d="M-8 -6L0 0L-8 6"/>
  </g>
}
