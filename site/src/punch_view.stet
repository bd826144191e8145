// The tools for making a ring larger.
import icons { Icon }
import ./band { Band, point }
import ./band_view { rim }
import ./draft { Draft }
import ./ring { Ring }
import ./shop
import ./story { phrase_for }
import ./words { Attitude, Word }

// A button at each joint where the new gold could go.
pub view Joints(ring: Ring, band: Band, opened: Size) {
  for joint, engraving in ring.inscription key joint {
    <g
      class="joint"
      transform="translate({point(band.radius() + rim + 19.0, band.angle_of(engraving))})"
      role="button"
      tabindex="0"
      aria-label="Add the gold before {engraving.word.text}, word {joint + 1}"
      aria-pressed={joint == opened}
      on.click={shop.open_at(joint)}
      on.keydown.enter={shop.open_at(joint)}
      on.keydown.space.prevent={shop.open_at(joint)}
    >
      <circle class="reach" r="34"/>
      <circle class="face" r="14"/>
      <path d="M-6 0H6M0 -6V6"/>
    </g>
  }
}

table Drawer  | label: Str {
  deeds       | "Deeds"
  things      | "Things"
  verbs       | "Before a thing"
  verdicts    | "After a thing"
  small_words | "Small words"
}

// A word that can play several parts is kept with the first.
fn drawer_of(word: Word) -> Drawer {
  if word.deed is not none { return :deeds }
  if word.thing is not none { return :things }
  if word.verb is not none { return :verbs }
  if word.verdict is not none { return :verdicts }
  :small_words
}

pub view PunchPanel(draft: Draft, words: [Word]) {
  <h2>"Let it out to {draft.heir.girth} mm"</h2>
  <p class="how">
    "Choose words for the new gold."
    if draft.ring.inscription.size > 1 { " Choose a + on the ring to move the gold there." }
  </p>
  <div
    class="new-gold gold-{draft.heir.generation}"
    role="group"
    aria-label="The new gold"
    tabindex="-1"
  >
    for place, word in words key place {
      <button
        class="plain"
        style.flex-grow={word.width()}
        aria-label="Rub out {word.text}, new word {place + 1}"
        on.click={shop.rub_out(place)}
      >
        {word.text}<Icon name={icons.x}/>
      </button>
    }
    <span style.flex-grow={draft.room()}></span>
  </div>
  <p class="measure">
    "{draft.room()} of {draft.added_gold()} mm left."
    if words.is_empty() { " Engrave at least one word." }
  </p>
  <Punches room={draft.room()} on.punch={shop.punch(value)}/>
}

// Every word, in its drawer. Those that are wider than `room` are greyed.
pub view Punches(room: Int, on.punch: Word) {
  <div class="drawers">
    for drawer in Drawer.all {
      <div class="drawer" role="group" aria-label={drawer.label}>
        <span class="eyebrow" aria-hidden="true">{drawer.label}</span>
        for word in Word.all if drawer_of(word) == drawer {
          <Punch word={word} fits={word.width() <= room} on.punch={on.punch(word)}/>
        }
      </div>
    }
  </div>
}

fn side(attitude: Attitude) -> Text {
  if attitude == :praise { "for" } else { "against" }
}

// Says what a word does in each part that it can play.
fn gloss(word: Word) -> Text {
  var parts = List<Text>()
  if word.deed is some(course) { parts.push("Alone: {phrase_for(course)}.") }
  if word.thing is some(course) { parts.push("Whoever prizes it will {phrase_for(course)}.") }
  if word.verb is some(attitude) {
    objects = Word.all.filter(other => other.thing is not none and word.can_take(other))
    object = if objects.size == 1 { "“{objects[0].text}”" } else { "a thing" }
    parts.push("Before {object}: {side(attitude)} it.")
  }

  if word.verdict is some(attitude) { parts.push("After a thing: {side(attitude)} it.") }
  match word {
    :never_ => parts.push("Reverses the advice after it, or else the advice before.")
    :not_ => parts.push("Reverses the verb before it, or rejects a second thing.")
    :and_ | :but => parts.push("Joins its neighbours, so that no reading starts between them.")
    :before => parts.push("Between two things: prefers the first.")
    else => {}
  }

  parts.join(" ")
}

// A punch that no longer fits isn't `disabled`, since it would lose the focus as it was used.
view Punch(word: Word, fits: Bool, on.punch) {
  <button
    type="button"
    class="plain punch"
    aria-label="Engrave {word.text}"
    data-tip={gloss(word)}
    aria-disabled={not fits}
    on.click={on.punch()}
  >
    {word.text}<sub>{word.width()}</sub>
  </button>
}
