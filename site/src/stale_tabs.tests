// Two tabs of this release, one of which may have missed what the other has saved.
import json
import random
import test_tabs { BrowserTab, css, open_tab }
import ./chronicle { Chronicle }
import ./families { ashdowns, penhallows, the_four }
import ./ring { Work }
import ./solutions { solution }
import ./steps {
  begin_again, copy_saved, engraved_words, give, pass_it_on, place_of, play, serve, text_of,
}

with test_tabs

test "two tabs that take turns lose no family's work, and show the same chronicle" {
  set_time_limit(120s)
  var rng = random.new(each(1, 2, 3))
  tabs = [open_tab("/"), open_tab("/")]
  var family = ashdowns, served = [0, 0, 0, 0]
  for _ in 0..30 {
    tab = tabs[rng.below(2)]
    other = the_four[rng.below(4)]
    count = served[place_of(family)]
    match rng.below(10) {
      0 => tab.reload()
      1 | 2 => {
        serve(tab, "{other.surname}s")
        family = other
      }
      3 => if served[place_of(other)] > 0 {
        begin_again(tab, "{other.surname}s")
        (family, served[place_of(other)]) = (other, 0)
      }
      4 => if count > 0 {
        tab.click("Take it back from {family.heirs[count - 1].name}")
        served[place_of(family)] -= 1
      }
      else => if count < 6 {
        if tab.count(css(".telling")) > 0 { tab.click(pass_it_on) }
        if not tab.is_disabled("Clear") { tab.click("Clear") }
        give(tab, Chronicle(family, solution(family)).chapters[count])
        served[place_of(family)] += 1
      }
    }

    lived = served[place_of(family)]
    for each_tab in tabs {
      expect text_of(each_tab, "#book-title") == "The Chronicle of the {family.surname}s"
      expect each_tab.count(css(".chapter")) == lived
      expect each_tab.count(css(".chapter .passage.well")) == 3 * lived
    }
  }

  tabs[0].click("Families")
  for i, progress in tabs[0].texts(css(".progress")) {
    choices = 3 * served[i]
    expect progress.ends_with(
      if choices == 0 { "Not begun." } else { " {choices} of {choices} turned out well." }
    )
  }
}

test "a draft is dropped when another tab changes the ring that it was made on" {
  (tab, other) = (open_tab("/"), open_tab("/"))
  play(tab, ashdowns, [:cut(2, 1)])
  tab.click("Engrave go")
  for step in ["Take it back from Ada", "Clear"] { other.click(step) }
  play(other, ashdowns, [:cut(0, 1)])
  expect text_of(tab, ".bench .heir h2") == "Jasper the Lavish"
  expect engraved_words(tab) == "love never leave home keep gold"
}

test "a draft is dropped when another tab turns to a family whose ring is just the same" {
  (tab, other) = (open_tab("/"), open_tab("/"))

  // Both rings end up as plain bands of 40 mm.
  play(tab, ashdowns, [:cut(0, 7), :engrave(0, [:go]), :cut(0, 1)])
  serve(tab, "Penhallows")
  play(tab, penhallows, [:engrave(0, [:go]), :cut(0, 8)])
  tab.click("Engrave go")
  serve(other, "Ashdowns")
  expect text_of(tab, ".bench .heir h2") == "Walter the Thrifty"
  expect tab.is_disabled("Give it to Walter")
}

// Saves this work for the Ashdowns as another tab would, while `tab` is asleep and doesn't hear.
fn save_unheard(tab: BrowserTab, works: List<Work>) {
  saved = `{"works":{"ashdown":` + json.encode(works) + "}}"
  tab.store(:local, "ledger", saved, is_heard: false)
}

test "a tab that's out of date doesn't wipe a family by serving it" {
  tab = open_tab("/")
  serve(tab, "Quills")
  tab.click("Families")
  save_unheard(tab, solution(ashdowns))
  tab.click("Serve the Ashdowns")
  expect tab.count(css(".book .chapter")) == 6
}

test "a tab that's out of date catches up, and doesn't give or take back over later lives" {
  tab = open_tab("/")
  play(tab, ashdowns, [:cut(2, 1)])
  tab.click("Engrave go")
  save_unheard(tab, solution(ashdowns)[..3])
  tab.click(each("Give it to Jasper", "Take it back from Ada", "Engrave go"))
  expect tab.count(css(".book .chapter")) == 3
  expect text_of(tab, ".bench .heir h2") == "Walter the Thrifty"
  expect tab.has_text(css(".toast"), "Another tab has changed this chronicle")
}

test "a tab that's out of date gives the work that it shows, and not another tab's draft" {
  (tab, asleep) = (open_tab("/"), open_tab("/", browser: "asleep"))
  tab.click("Cut never, word 3")
  copy_saved(tab, asleep)
  tab.click("Cut trust, word 1")
  copy_saved(tab, asleep, is_heard: false)
  for step in ["Give it to Ada", "Pass it on to Jasper"] { asleep.click(step) }
  expect asleep.texts(css(".book blockquote")) == ["Leave home; keep gold; trust love."]
}
