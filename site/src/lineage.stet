// The line of heirs, with how things have gone for those who have had the ring.
import icons { Icon }
import ./cameo { Cameo }
import ./chronicle { Chronicle }
import ./heir_view { Luck }
import ./shop
import ./words { Course }

fn short_name(course: Course) -> Text {
  if course == :refuse { "single" } else { course.name }
}

pub view Lineage(chronicle: Chronicle) {
  <div class="lineage">
    <ol aria-label="The {chronicle.family.surname} heirs">
      for i, heir in chronicle.family.heirs key i {
        <li
          class.future={i > shop.chapters_written}
          aria-current={if i == shop.chapters_written { "step" }}
        >
          <Cameo heir={heir}/>
          <div class="label">
            <span class="name">{heir.name}</span>
            if chronicle.chapters.get(i) is some(chapter) {
              <Luck life={chapter.life}/>
            } else {
              <small>"{heir.temperament.name}, {heir.girth} mm"</small>
              <small>"best: {heir.best.map(course => short_name(course)).join(", ")}"</small>
            }
          </div>
        </li>
      }
    </ol>
    if chronicle.chapters.last() is some(last) {
      // A double click would otherwise undo two lives.
      <button class="ghost small" on.click={if event.click_count <= 1 { shop.take_ring_back() }}>
        <Icon name={icons.undo_2}/>"Take it back from {last.life.heir.name}"
      </button>
    }
  </div>
}
