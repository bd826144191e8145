// The life of the heir who has just been given the ring.
import icons { Icon }
import ./band { Band }
import ./book { ChapterText }
import ./chronicle { Chapter, Chronicle }
import ./dial { Dial }
import ./shop
import ./story { origin_of }

pub view Telling(chapter: Chapter, chronicle: Chronicle) {
  life = chapter.life
  band = Band.of(chapter.ring)

  <div class="telling">
    <div class="worn">
      <Dial
        band={band}
        sawn={[]}
        inscription={chapter.ring.inscription}
        life={life}
        turn={band.turn_to(life.reading)}
        caption="{life.heir.name} reads"
      ></Dial>
    </div>
    <section class="paper" aria-label="The life of {life.heir.name}">
      <ChapterText chapter={chapter} origin={origin_of(life.heir, chronicle)}/>
      <button class="primary" on.click={shop.finish_telling()}>
        if chronicle.next_heir() is some(next) {
          "Pass it on to {next.name}"
        } else {
          "Close the chronicle"
        }
        <Icon name={icons.arrow_right}/>
      </button>
    </section>
  </div>
}
