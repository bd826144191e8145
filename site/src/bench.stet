// The goldsmith's bench, where the ring is resized for the next heir.
import icons { Icon }
import widgets/toasts
import ./band { Band }
import ./chronicle { Life }
import ./dial { Dial }
import ./draft { Draft, stage_of }
import ./grammar { punctuated }
import ./heir_view { Goals, Prospects }
import ./master { suggestion_for }
import ./punch_view { Joints, PunchPanel }
import ./reading { readings_of }
import ./saw_view { SawPanel, SawTargets }
import ./shop
import ./story { Origin }

action ask_master(draft: Draft) {
  overlap if running

  suggestion = suggestion_for(draft) else panic("every ring can be resized somehow")
  if not await shop.lay_out(suggestion.work) { return }
  toasts.show(
    if suggestion.blessings == 3 {
      "The old master lays this out for you. He hasn’t thought about the heirs to come."
    } else {
      "The old master can only make {suggestion.blessings} of the 3 go well. An earlier resizing might have left him more to work with."
    }
  )
}

pub view Bench(draft: Draft, origin: Origin) {
  var turn = 0.0
  live inscription = draft.inscription()
  live life = Life(draft.heir, @inscription)
  live band = Band.on_bench(draft)
  live sawn = draft.ring.inscription.filter(engraving => not @inscription.has(engraving))

  <div class="bench">
    <Prospects life={@life} origin={origin}/>
    <div class="stage">
      <Dial
        band={@band}
        sawn={@sawn}
        inscription={@inscription}
        life={@life}
        turn={@turn}
        caption="{draft.heir.name} would read"
      >
        match draft.work {
          :cut(_, _) => <SawTargets draft={draft} band={@band}/>
          :engrave(joint, _) => <Joints ring={draft.ring} band={@band} opened={joint}/>
        }
      </Dial>
      <div class="turners">
        <button class="ghost icon" aria-label="Turn the ring left" on.click={@turn -= 60.0}>
          <Icon name={icons.rotate_ccw}/>
        </button>
        <button class="ghost icon" aria-label="Turn the ring right" on.click={@turn += 60.0}>
          <Icon name={icons.rotate_cw}/>
        </button>
      </div>
    </div>
    <section class="tools" aria-label="Your work">
      match draft.work {
        :cut(_, _) => <SawPanel draft={draft}/>
        :engrave(_, words) => <PunchPanel draft={draft} words={words}/>
      }
      <div class="actions">
        <button class="primary" disabled={draft.refusal() is not none} on.click={shop.give_ring()}>
          "Give it to {draft.heir.name}"
        </button>
        <button
          class="ghost"
          disabled={stage_of(draft.work) != :words_changed}
          on.click={shop.clear_draft()}
        >
          "Clear"
        </button>
        <button class="ghost" on.click={ask_master(draft)}>"Hint"</button>
        <Goals life={@life}/>
      </div>
      <Readings life={@life}/>
    </section>
  </div>
}

view Readings(life: Life) {
  live readings = readings_of(life.circle)

  <h3 class="eyebrow">{@readings.size.with_noun("way", "ways")} " to read it"</h3>
  if @readings.is_empty() {
    <p class="how">
      "There’s no place to start that makes a sentence, so {life.heir.name} would be left to {life.heir.their()} nature."
    </p>
  }
  <ul class="readings">
    for reading in @readings key reading.start {
      is_chosen = life.reading?.start == reading.start
      <li class.chosen={is_chosen}>
        <i>{punctuated(reading.clauses)}</i>
        if is_chosen { <small>" {life.heir.name}’s choice"</small> }
      </li>
    }
  </ul>
}
