// Who the ring is for, what life will offer them, and what they'd do with the words as they stand.
import icons { Icon }
import ./cameo { Cameo }
import ./chronicle { Life }
import ./families { Heir }
import ./grammar { capitalized }
import ./story { Origin, offer_to, phrase_for }
import ./words { Matter }

pub view MatterIcon(matter: Matter) {
  match matter {
    :love => <Icon name={icons.heart}/>
    :money => <Icon name={icons.coins}/>
    :home => <Icon name={icons.house}/>
  }
}

// The three matters at a glance. Those that go badly are struck through.
pub view Luck(life: Life) {
  <span class="luck" role="img" aria-label="{life.blessings()} of 3 go well">
    for matter in Matter.all {
      <span class.ill={not life.goes_well(matter)}><MatterIcon matter={matter}/></span>
    }
  </span>
}

// The gist of the forecast, for a screen that's too small to keep all of it in view.
pub view Goals(life: Life) {
  <p class="goals" aria-hidden="true">
    "Best to"
    for matter in Matter.all {
      <span class.well={life.goes_well(matter)}>
        <Icon name={if life.goes_well(matter) { icons.check } else { icons.x }}/>
        {phrase_for(life.heir.best_course(matter))}
      </span>
    }
  </p>
}

pub view HeirHeading(heir: Heir, origin: Origin) {
  <header class="heir">
    <Cameo heir={heir}/>
    <hgroup>
      <p class="eyebrow dateline">"{origin.town}, {heir.year()}"</p>
      <h2>"{heir.name} the {capitalized(heir.temperament.name)}"</h2>
      <p class="kinship">{origin.kinship}</p>
    </hgroup>
  </header>
}

pub view Prospects(life: Life, origin: Origin) {
  heir = life.heir
  passion = heir.temperament.passion
  lesser_matters = Matter.all.filter(matter => matter != passion.matter)
  leanings = lesser_matters.map(matter => phrase_for(heir.temperament.leaning(matter)))

  <section class="prospects" aria-label="The heir">
    <HeirHeading heir={heir} origin={origin}/>
    <p class="nature">
      "By nature {heir.they()} would {leanings.join(", ")} and above all "
      <strong>{phrase_for(passion)}</strong>
      ". {capitalized(heir.they())} starts reading wherever the ring agrees best."
    </p>
    <ul>
      for matter in Matter.all {
        <Prospect life={life} matter={matter} town={origin.town}/>
      }
    </ul>
  </section>
}

view Prospect(life: Life, matter: Matter, town: Str) {
  decision = life.decision(matter)
  goes_well = life.goes_well(matter)

  <li class="prospect" class.well={goes_well}>
    <h3><MatterIcon matter={matter}/>"Best to {phrase_for(life.heir.best_course(matter))}"</h3>
    <p class="offer">{offer_to(life.heir, matter, town)}</p>
    <p class="forecast">
      <Icon name={if goes_well { icons.check } else { icons.x }}/>
      <span>
        <strong>"Would {phrase_for(decision.course)}"</strong>
        if decision.credit is some(clause) { ": “{clause.text()}”" } else { ", by nature" }
      </span>
    </p>
  </li>
}
