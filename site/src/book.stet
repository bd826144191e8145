// The family chronicle, on paper.
import ./band { Band }
import ./band_view { BandDrawing }
import ./chronicle { Chapter, Chronicle, Life }
import ./families { wedding_year }
import ./grammar { punctuated }
import ./heir_view { HeirHeading, MatterIcon }
import ./ring { Ring }
import ./story { Origin, episode_in, origin_of, reading_story, resizing_story, wedding_story }
import ./words { Matter }

// Shows the wedding, and as many chapters as `chapters` says.
pub view Book(chronicle: Chronicle, chapters: Int) {
  family = chronicle.family

  <section class="book paper" aria-labelledby="book-title">
    <h2 id="book-title">"The Chronicle of the {family.plural()}"</h2>
    <article class="entry">
      <SmallRing ring={family.wedding_ring()}/>
      <div>
        <p class="eyebrow dateline">"{family.town}, {wedding_year}"</p>
        <p class="wedding">{wedding_story(family)}</p>
      </div>
    </article>
    for i, chapter in chronicle.chapters[..chapters] key i {
      <article class="entry">
        <SmallRing ring={chapter.ring}/>
        <ChapterText chapter={chapter} origin={origin_of(chapter.life.heir, chronicle)}/>
      </article>
    }
  </section>
}

pub view SmallRing(ring: Ring) {
  words = ring.inscription.map(it => it.word.text).join(" ")

  <svg
    class="small-ring"
    viewBox="-295 -295 590 590"
    role="img"
    aria-label="A ring of {ring.girth} mm: {words}"
  >
    <BandDrawing band={Band.of(ring)}/>
  </svg>
}

pub view ChapterText(chapter: Chapter, origin: Origin) {
  life = chapter.life

  <div class="chapter">
    <HeirHeading heir={life.heir} origin={origin}/>
    <p class="resizing">"{resizing_story(chapter)} {reading_story(life)}"</p>
    if life.reading is some(reading) { <blockquote>{punctuated(reading.clauses)}</blockquote> }
    for matter in Matter.all {
      <Passage life={life} matter={matter} town={origin.town}/>
    }
  </div>
}

view Passage(life: Life, matter: Matter, town: Str) {
  episode = episode_in(life, matter, town)
  verdict = if life.goes_well(matter) { "well" } else { "ill" }

  <div class="passage" class.well={life.goes_well(matter)} style.--order={Int(matter)}>
    <span class="verdict"><MatterIcon matter={matter}/><small>{verdict}</small></span>
    <p>
      "{episode.offer} "
      <span class="reason">{episode.reason}</span> " "
      <span class="outcome">{episode.outcome}</span>
    </p>
  </div>
}
