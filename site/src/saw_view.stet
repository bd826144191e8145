// The tools for making a ring smaller.
import ./band { Band }
import ./band_view { rim, wall }
import ./draft { Draft }
import ./ring { width_of }
import ./shop

// A button over each word of the ring.
pub view SawTargets(draft: Draft, band: Band) {
  for position, piece in band.pieces key position {
    engraving = piece.engraving else continue

    <path
      class="target"
      d={piece.outline(band.radius() - wall, band.radius() + rim + 26.0)}
      role="button"
      tabindex="0"
      aria-label="Cut {engraving.word.text}, word {position + 1}"
      aria-pressed={draft.is_sawn(position)}
      on.click={shop.saw(position)}
      on.keydown.enter={shop.saw(position)}
      on.keydown.space.prevent={shop.saw(position)}
    />
  }
}

pub view SawPanel(draft: Draft) {
  width = width_of(draft.inscription())

  <h2>"Take it in to {draft.heir.girth} mm"</h2>
  <p class="how">
    match draft.ring.inscription.size {
      0 => "The band is plain, so it can be taken in as it is."
      1 => "Choose a word on the ring to saw it out."
      else => "Choose a word on the ring to saw it out. Choose its neighbours to take a longer stretch."
    }
  </p>
  <div class="gauge" class.over={width > draft.heir.girth} aria-hidden="true">
    <div class="filled" style.width="{F64(width * 100) / F64(draft.ring.girth)}%"></div>
    <div class="limit" style.left="{F64(draft.heir.girth * 100) / F64(draft.ring.girth)}%"></div>
  </div>
  <p class="measure">
    "The words take {width} mm. "
    match draft.refusal() {
      some(:too_long(excess)) => "Cut {excess} mm more."
      some(_) => if width > draft.heir.girth {
        "Cut at least {width - draft.heir.girth} mm."
      } else {
        "The saw must take at least one."
      }
      none => "They fit."
    }
  </p>
}
