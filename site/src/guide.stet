// How to play, and what the words mean. The meanings are worked out by the rules themselves, so the
// guide can't drift away from them.
import widgets/dialog
import ./grammar { parse, punctuated }
import ./heir_view { MatterIcon }
import ./meaning { counsel_on }
import ./story { phrase_for }
import ./words { Course, Matter, Word, words_of }

const examples: List<Text> = [
  "wander", "keep gold", "fear love", "gold fades", "never leave home", "love never lies",
  "seek luck not love", "home before gold", "shun gold and home", "marry not but travel",
  "never leave home and family", "fear not love and gold",
]

fn listed(words: [Word]) -> Text { words.map(word => word.text).join(", ") }

pub view Guide(on.close) {
  <dialog.Dialog class="roomy" aria-labelledby="guide-title" on.close={on.close()}>
    <header>
      <h2 id="guide-title">"How it works"</h2>
      <button class="ghost" on.click={on.close()}>"Close"</button>
    </header>
    <Rules/>
    <div class="halves">
      <section>
        <h3>"Some sentences"</h3>
        <dl class="examples">
          for example in examples { <Example motto={example}/> }
        </dl>
      </section>
      <section>
        <h3>"What the words stand for"</h3>
        <Glossary/>
      </section>
    </div>
    <OwnFamilies/>
  </dialog.Dialog>
}

view Rules() {
  <ol>
    <li>
      <strong>"Make it fit. "</strong>
      "For a smaller finger, saw out one stretch of words. For a larger one, engrave words in the "
      "added gold. A word takes a millimetre for each letter, and one for its star."
    </li>
    <li>
      <strong>"They choose where to start. "</strong>
      "An heir reads once round, clockwise. A pearl marks each place that starts a sentence, and the "
      "arrow marks the one that best suits their nature. If there’s none, there’s no advice."
    </li>
    <li>
      <strong>"They do as it says. "</strong>
      "On love, money and home, they obey the first thing that their reading says. Where it’s silent, "
      "they follow their nature. Only you can see what would be best."
    </li>
  </ol>
}

view OwnFamilies() {
  <section class="own">
    <h3>"A family of your own"</h3>
    <p>
      <strong>"Found them. "</strong>
      "Under “Families”, choose “Found a family”. Name them, and punch a motto of up to 56 mm that’s a "
      "sentence from its first word. They’re dealt six new heirs, and all eighteen choices can turn "
      "out well."
    </p>
    <p>
      <strong>"Send them. "</strong>
      "“Copy their link” gives a friend the same motto and the same heirs, and none of your work."
    </p>
    <p>
      <strong>"Correct them. "</strong>
      "“Correct their names” changes the surname, the bride, the groom or the town at any time, even in "
      "lives that are already written. The motto, the heirs and your work stay as they are. A link "
      "keeps the names that it was copied with."
    </p>
    <p>
      <strong>"Forget them. "</strong>
      "That removes the family, its chronicle and its drafts. Their link still works, and starts them "
      "unplayed. The first four families can’t be forgotten."
    </p>
  </section>
}

view Example(motto: Str) {
  clauses = parse(words_of(motto)) else panic("an example isn't a sentence")
  advice = Matter.all.filter_map(matter => counsel_on(clauses, matter))

  <div>
    <dt><i>{punctuated(clauses)}</i></dt>
    <dd>{advice.map(counsel => phrase_for(counsel.course)).join(", ")}</dd>
  </div>
}

view Glossary() {
  <dl class="glossary">
    for course in Course.all {
      <div>
        <dt><MatterIcon matter={course.matter}/>{phrase_for(course)}</dt>
        <dd>
          <i>{listed(Word.all.filter(word => word.deed == course or word.thing == course))}</i>
        </dd>
      </div>
    }
    <div>
      <dt>"for a thing"</dt>
      <dd>
        <i>{listed(Word.all.filter(word => word.verb == :praise or word.verdict == :praise))}</i>
      </dd>
    </div>
    <div>
      <dt>"against it"</dt>
      <dd>
        <i>{listed(Word.all.filter(word => word.verb == :blame or word.verdict == :blame))}</i>
      </dd>
    </div>
  </dl>
  <p class="how">
    "“Spend” and “save” take only gold, and “go” and “stay” only home. “And” or “but” ties its "
    "neighbours together, since no reading can start or end on one."
  </p>
}
