// Choosing whose ring to work on. Each family's chronicle is kept while another is at the bench.
import icons { Icon }
import widgets/dialog
import ./book { SmallRing }
import ./chronicle { Chronicle }
import ./correction_dialog { CorrectionDialog }
import ./families { Family, the_four }
import ./founding_dialog { FoundingDialog }
import ./grammar { capitalized }
import ./link_view { CopyLink }
import ./shop
import ./story { motto_of }

const number_names = ["four", "five", "six", "seven", "eight", "nine", "ten", "eleven", "twelve"]

fn title_for(count: Int) -> Text {
  number: Text = number_names.get(count - the_four.size) else "{count}"
  "{capitalized(number)} families, {number} rings"
}

pub view FamilyDialog(on.close) {
  var is_founding = false
  var being_corrected: Family? = none

  // A corrected family has a new row, so the focus can't find its own way back.
  fn return_to(family: Family) {
    @being_corrected = none
    Window.focus(
      if shop.families.find(family) is some(place) { "correct-{place}" } else { "families" }
    )
  }

  <dialog.Dialog class="roomy" aria-labelledby="families-title" on.close={on.close()}>
    <header>
      <h2 id="families-title">{title_for(shop.families.size)}</h2>
      <button class="ghost" on.click={on.close()}>"Close"</button>
    </header>
    <div class="lead">
      <p class="how">
        "In each of them, all eighteen choices can turn out well. It takes some thinking ahead."
      </p>
      <button on.click={@is_founding = true}><Icon name={icons.plus}/>"Found a family"</button>
    </div>
    <ul id="families" tabindex="-1">
      for place, family in shop.families key family {
        <FamilyRow
          place={place}
          chronicle={shop.chronicle_of(family)}
          on.choose={on.close()}
          on.correct={@being_corrected = family}
        />
      }
    </ul>
  </dialog.Dialog>
  if @is_founding {
    <FoundingDialog on.close={@is_founding = false} on.found={on.close()}/>
  }
  if @being_corrected is some(family) {
    <CorrectionDialog family={family} on.close={return_to(value)}/>
  }
}

fn progress(chronicle: Chronicle) -> Text {
  if chronicle.chapters.is_empty() { return "Not begun." }
  score = "{chronicle.blessings()} of {chronicle.choices()} turned out well."
  if chronicle.next_heir() is some(heir) {
    "{heir.name} is next. {score}"
  } else {
    "Finished. {score}"
  }
}

view FamilyRow(place: Size, chronicle: Chronicle, on.choose, on.correct) {
  live family = chronicle.family
  live title = "The {@family.plural()} of {@family.town}"
  live founding = shop.founding_of(@family)

  action serve() {
    skip if running

    await shop.serve(@family)
    await on.choose()
  }

  action begin_again() {
    skip if running

    question = "Begin the {@family.plural()} again?"
    if await dialog.confirm(
      question,
      "Their chronicle will be lost.",
      accept: "Begin again",
      is_destructive: true,
    ) {
      await shop.begin_again(@family)
      await on.choose()
    }
  }

  action forget() {
    skip if running

    if await dialog.confirm(
      "Forget the {@family.plural()}?",
      "Their chronicle and drafts will be lost. Their link will still work, if anyone has it.",
      accept: "Forget them",
      is_destructive: true,
    ) {
      await shop.forget(@family)
      Window.focus("families")
    }
  }

  <li>
    <SmallRing ring={@family.wedding_ring()}/>
    <div>
      <h3>{@title}</h3>
      <i>{motto_of(@family)}</i>
      // Founded families may have nothing else to tell them apart.
      if @founding is not none {
        <p class="how heirs">{@family.heirs.map(heir => heir.name).join(", ")}</p>
      }
      <p class="how progress">{progress(chronicle)}</p>
      <div class="row">
        <button class="primary small" aria-label="Serve the {@family.plural()}" on.click={serve()}>
          "Serve them"
        </button>
        if not chronicle.chapters.is_empty() {
          <button
            class="ghost small"
            aria-label="Begin the {@family.plural()} again"
            on.click={begin_again()}
          >
            "Begin again"
          </button>
        }
        if @founding is some(founding) {
          <CopyLink founding={founding} class="ghost small" aria-description={@title}></CopyLink>
          <button
            id="correct-{place}"
            class="ghost small"
            aria-description={@title}
            on.click={on.correct()}
          >
            "Correct their names"
          </button>
          <button class="ghost small" aria-description={@title} on.click={forget()}>
            "Forget them"
          </button>
        }
      </div>
    </div>
  </li>
}
