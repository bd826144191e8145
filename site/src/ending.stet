// The end of a chronicle: every inscription that the ring has borne, and what came of them.
import icons { Icon }
import widgets/toasts
import ./band { Band }
import ./chronicle { Chronicle }
import ./families { wedding_year }
import ./link_view { CopyLink }
import ./shop
import ./story { advice_to, epilogue, motto_of, transcript }

action copy_chronicle(text: Text) {
  skip if running

  if await Clipboard.write(text) {
    toasts.show("The chronicle is copied.", kind: :success)
  } else {
    toasts.show("This browser wouldn’t copy it.", kind: :error)
  }
}

pub view Ending(chronicle: Chronicle, on.choose_family) {
  family = chronicle.family

  <div class="ending">
    <figure>
      <GrowthRings chronicle={chronicle}/>
      <figcaption>
        "The wedding ring is innermost. Each heir’s reading starts at the top."
      </figcaption>
    </figure>
    <section class="paper" aria-label="The end">
      <h2>"What the ring came to say"</h2>
      <ol>
        <li>
          <span class="eyebrow dateline">"{family.bride}, {wedding_year}"</span>
          <i>{motto_of(family)}</i>
        </li>
        for i, chapter in chronicle.chapters key i {
          heir = chapter.life.heir
          <li>
            <span class="eyebrow dateline">"{heir.name}, {heir.year()}"</span>
            <i>{advice_to(chapter.life)}</i>
          </li>
        }
      </ol>
      <p class="epilogue">{epilogue(chronicle)}</p>
      <div class="row">
        <button class="primary" on.click={on.choose_family()}>"Serve another family"</button>
        <button class="quiet" on.click={copy_chronicle(transcript(chronicle))}>
          <Icon name={icons.clipboard}/>"Copy the chronicle"
        </button>
        if shop.founding_of(family) is some(founding) {
          <CopyLink key={family} founding={founding} class="quiet">
            <Icon name={icons.link}/>
          </CopyLink>
        }
      </div>
    </section>
  </div>
}

// The inscriptions, one round another like the rings of a tree.
view GrowthRings(chronicle: Chronicle) {
  <svg
    viewBox="-360 -360 720 720"
    role="img"
    aria-label="The seven inscriptions, one round another"
  >
    <Hoop band={Band.of(chronicle.family.wedding_ring())} generation={0} turn={0.0}/>
    for i, chapter in chronicle.chapters key i {
      band = Band.of(chapter.ring)
      <Hoop band={band} generation={i + 1} turn={band.turn_to(chapter.life.reading)}/>
    }
    <path class="meridian" d="M0 -96V-358"/>
    <text class="score" y="6">"{chronicle.blessings()} of {chronicle.choices()}"</text>
    <text class="score-note" y="36">"turned out well"</text>
  </svg>
}

view Hoop(band: Band, generation: Int, turn: F64) {
  radius = 118.0 + 36.0 * F64(generation)

  // A long wedding motto is set smaller, or its letters would touch.
  letter_size = min(20.0, 8.0 * radius / F64(band.girth))

  <g
    class="hoop"
    style.rotate="{turn}deg"
    style.--order={generation}
    style.font-size="{letter_size}px"
  >
    for i, piece in band.pieces key i {
      <g class="gold-{piece.generation}">
        <path class="metal" d={piece.outline(radius - 16.0, radius + 16.0)}/>
        <path class="light" d={piece.outline(radius - 16.0, radius + 16.0)}/>
        for j, letter in band.letters(piece) key j {
          <text transform="rotate({letter.angle})" y={7.0 - radius}>{letter.text}</text>
        }
      </g>
    }
  </g>
}
