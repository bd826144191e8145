// No claim covers what's drawn, so this reads a whole game back from the page: each forecast, each
// life as it's told, and then the book.
import test_tabs { BrowserTab, css, open_tab }
import ./families { Family, the_four }
import ./phrasebook { doing, matter_of }
import ./plain_game { Turn, random_game, spelled }
import ./plain_reader { nature_of, sentences_round }
import ./steps { do_work, engraved_words, icons_in, pass_it_on, serve, text_of }
import ./tales { tale_for }
import ./words { Matter }

with test_tabs

// For love, money and home.
const pictures = ["heart", "coins", "house"]

fn advice(turn: Turn) -> Text {
  turn.sentence.map(it => it.printed()) else "No advice at all."
}

fn verdicts(turn: Turn) -> List<Text> {
  Matter.all.map(matter => if turn.goes_well(matter) { "well" } else { "ill" })
}

fn offers(turn: Turn) -> List<Text> {
  turn.heir.best.map(best => tale_for(turn.heir.generation, best).offer.replace("HOME", turn.town))
}

fn expect_forecast(tab: BrowserTab, turn: Turn) {
  nature = nature_of(turn.heir.temperament).map(course => doing(course))
  expect text_of(tab, ".nature")
    .contains("would {nature[1]}, {nature[2]} and above all {nature[0]}.")
  expect tab.texts(css(".offer")) == offers(turn)
  expect text_of(tab, ".bench .advice") == advice(turn)
  expect tab.texts(css(".readings i")) == sentences_round(turn.after).map(it => it.printed())
  expect tab.texts(css(".readings .chosen i"))
    == [turn.sentence].filter_map(it => it.map(s => s.printed()))
  expect tab.texts(css(".forecast")) == turn.courses.map(course => {
    if turn.credit(matter_of(course)) is some(clause) {
      "Would {doing(course)}: “{clause}”"
    } else {
      "Would {doing(course)}, by nature"
    }
  })

  granted = turn.courses.filter(course => turn.heir.best.has(course))
  expect tab.texts(css(".prospect.well h3")) == granted.map(course => "Best to {doing(course)}")
  for i, matter in Matter.all {
    mark = if turn.goes_well(matter) { "tick" } else { "cross" }
    expect icons_in(tab, ".prospect:nth-child({i + 1})") == [mark, pictures[i]]
    expect icons_in(tab, ".goals span:nth-of-type({i + 1})") == [mark]
  }
}

// `scope` selects the element that has the chapter.
fn expect_chapter(tab: BrowserTab, scope: Str, turn: Turn) {
  expect text_of(tab, "{scope} .heir p") == "{turn.town}, {turn.heir.year()} / {turn.kinship}"
  expect text_of(tab, "{scope} .heir h2").starts_with("{turn.heir.name} the ")
  expect text_of(tab, "{scope} blockquote") == (turn.sentence.map(it => it.printed()) else "")
  expect tab.texts(css("{scope} .verdict")) == verdicts(turn)
  expect tab.count(css("{scope} .passage.well")) == verdicts(turn).count(it => it == "well")

  (reasons, outcomes) = (tab.texts(css("{scope} .reason")), tab.texts(css("{scope} .outcome")))
  passages = tab.texts(css("{scope} .passage p"))
  for i, course in turn.courses {
    expect passages[i] == "{offers(turn)[i]} {reasons[i]} {outcomes[i]}"
    expect reasons[i].lower_ascii().starts_with(
      if turn.credit(matter_of(course)) is some(clause) {
        "“{clause},” says the ring"
      } else {
        "with no word"
      }
    )

    tale = tale_for(turn.heir.generation, turn.heir.best[i])
    outcome = if course is :marry | :spend | :leave { tale.if_yes } else { tale.if_no }
    expect outcomes[i] == outcome.replace("HOME", turn.town)
  }
}

test "the page shows a random game just as the plain game has it" {
  set_time_limit(120s)
  family = each(the_four)
  turns = random_game(family, each(1, 2))
  tab = open_tab("/")
  serve(tab, "{family.surname}s")
  for turn in turns {
    do_work(tab, turn.before, turn.work)
    expect_forecast(tab, turn)
    tab.click("Give it to {turn.heir.name}")
    expect engraved_words(tab) == spelled(turn.after)
    expect text_of(tab, ".worn .advice") == advice(turn)
    expect_chapter(tab, ".telling", turn)
    tab.click(pass_it_on)
  }

  tab.reload()
  expect tab.texts(css(".ending li i"))[1..] == turns.map(turn => advice(turn))
  expect tab.texts(css(".ending li .eyebrow"))[1..]
    == turns.map(turn => "{turn.heir.name}, {turn.heir.year()}")
  expect tab.texts(css(".hoop")).map(text => text.replace(" ", "").lower_ascii())
    == ([turns[0].before] + turns.map(turn => turn.after)).map(
      words => spelled(words).replace(" ", "")
    )
  expect tab.attribute(css(".book .entry:first-of-type .small-ring"), "aria-label")
    == "A ring of {family.girth} mm: {spelled(family.motto)}"

  blessings = turns.flat_map(turn => verdicts(turn)).count(it => it == "well")
  expect text_of(tab, ".score") == "{blessings} of 18"
  expect tab.count(css(".lineage .ill")) == 18 - blessings
  for i, turn in turns {
    // The wedding is the book's first entry.
    entry = ".book .entry:nth-of-type({i + 2})"
    expect_chapter(tab, entry, turn)
    expect tab.attribute(css("{entry} .small-ring"), "aria-label")
      == "A ring of {turn.heir.girth} mm: {spelled(turn.after)}"
  }
}
