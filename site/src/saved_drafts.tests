// Work that's left on the bench, and finding it there again.
import random
import test_tabs { BrowserTab, css, open_tab }
import ./families { Family, ashdowns, the_four }
import ./plain_game { random_game }
import ./solutions { solution }
import ./steps {
  begin_again, do_work, engraved_words, pass_it_on, place_of, play, recut_for_ada, serve, text_of,
}
import ./words { words_of }

with test_tabs

test "work that's still on the bench outlasts a reload" {
  tab = open_tab("/")
  play(tab, ashdowns, [:cut(2, 1)])
  for step in ["Add the gold before keep, word 3", "Engrave never", "Engrave but"] {
    tab.click(step)
  }

  tab.reload()
  expect engraved_words(tab) == "keep gold trust love leave home never but"
}

fn chosen_joint(tab: BrowserTab) -> Text? {
  tab.attribute(css(`.joint[aria-pressed="true"]`), "aria-label")
}

test "a joint that's been chosen outlasts a reload, though there's nothing yet to clear" {
  tab = open_tab("/")
  play(tab, ashdowns, [:cut(2, 1)])
  tab.click("Add the gold before keep, word 3")
  tab.reload()
  expect chosen_joint(tab) == "Add the gold before keep, word 3"
  expect tab.is_disabled("Clear") and tab.is_disabled("Give it to Jasper")

  tab.click("Hint")
  expect text_of(tab, ".new-gold button") == "never"
  expect text_of(tab, ".advice") == "Keep gold; trust love; never leave home."
  expect tab.has_text(
    css(".toast"),
    "The old master lays this out for you. He hasn’t thought about the heirs to come.",
  )

  tab.click("Clear")
  expect chosen_joint(tab) == "Add the gold before leave, word 1"
}

test "going back to look at an earlier heir loses none of the later work" {
  tab = open_tab("/")
  play(tab, ashdowns, solution(ashdowns)[..3])
  tab.click("Engrave go")
  for name in ["Lettie", "Jasper", "Ada"] { tab.click("Take it back from {name}") }
  tab.reload()
  for name in ["Ada", "Jasper", "Lettie"] {
    expect not tab.is_disabled("Give it to {name}")
    tab.click("Give it to {name}")
    tab.click(pass_it_on)
  }

  expect tab.count(css(".book .passage.well")) == 9 and text_of(tab, ".new-gold button") == "go"
}

test "each cut for Ada keeps the later work that was done on it, until the family begins again" {
  (trust, never_) = (0, 2)
  tab = open_tab("/")
  play(tab, ashdowns, [:cut(never_, 1), :engrave(0, [:never_]), :cut(1, 1)])
  for name in ["Lettie", "Jasper"] { tab.click("Take it back from {name}") }
  recut_for_ada(tab, trust)
  do_work(tab, words_of("love never leave home keep gold"), :engrave(0, [:go]))
  recut_for_ada(tab, never_)
  tab.reload()
  expect text_of(tab, ".advice") == "Keep gold; trust love; never leave home."
  for step in ["Give it to Jasper", "Pass it on to Lettie"] { tab.click(step) }
  expect text_of(tab, ".sawn").replace(" ", "") == "HOME"
  expect text_of(tab, ".advice") == "Trust love; never leave; keep gold."

  tab.click("Take it back from Jasper")
  recut_for_ada(tab, trust)
  expect text_of(tab, ".advice") == "Keep gold; go; love; never leave home."

  begin_again(tab, "Ashdowns")
  play(tab, ashdowns, [:cut(trust, 1)])
  expect tab.is_disabled("Clear")
  recut_for_ada(tab, never_)
  expect tab.is_disabled("Clear")
}

// Wanders off in one of the ways that change no work, and comes back to the same bench.
fn wander(tab: BrowserTab, edit rng: random.Rng, family: Family, served: Size) {
  other = the_four[(place_of(family) + 1 + rng.below(3)) % 4]
  match rng.below(4) {
    0 => tab.reload()
    1 => {
      serve(tab, "{other.surname}s")
      tab.click("Hint")
      serve(tab, "{family.surname}s")
    }
    2 => {
      serve(tab, "{other.surname}s")
      tab.click("Hint")
      tab.click("Give it to {other.heirs[0].name}")
      begin_again(tab, "{other.surname}s")
      serve(tab, "{family.surname}s")
    }
    else => {
      heirs = family.heirs[rng.below(served + 1)..served]
      for heir in heirs.reversed() { tab.click("Take it back from {heir.name}") }
      if rng.chance(0.5) { tab.reload() }
      for heir in heirs {
        tab.click("Give it to {heir.name}")
        tab.click(pass_it_on)
      }
    }
  }
}

test "however you wander off in a game, you find the bench and the book as you left them" {
  set_time_limit(120s)
  family = each(the_four)
  var rng = random.new(u64(place_of(family)))
  tab = open_tab("/")
  serve(tab, "{family.surname}s")
  for served, turn in random_game(family, 3) {
    do_work(tab, turn.before, turn.work)
    left = (engraved_words(tab), text_of(tab, ".sawn"), text_of(tab, ".book"))
    for _ in 0..2 {
      wander(tab, edit rng, family, served)
      expect (engraved_words(tab), text_of(tab, ".sawn"), text_of(tab, ".book")) == left
    }

    tab.click("Give it to {turn.heir.name}")
    tab.click(pass_it_on)
  }
}

test "a saved draft that the tools couldn't have made is left off the bench" {
  work = each(`{"cut":[0,1]}`, `{"engrave":[6,["go"]]}`, `{"engrave":[0,["solitude","love"]]}`)
  saved = `{"family":"ashdown","after":[{"cut":[2,1]}],"work":` + work + "}"
  tab = open_tab("/")
  tab.store(:local, "ledger", `{"works":{"ashdown":[{"cut":[2,1]}]},"drafts":[` + saved + "]}")
  expect text_of(tab, ".measure") == "12 of 12 mm left. Engrave at least one word."
}

test "beginning again clears the family's drafts too" {
  tab = open_tab("/")
  play(tab, ashdowns, [:cut(2, 1), :engrave(0, [:go])])
  begin_again(tab, "Ashdowns")
  expect tab.is_disabled("Clear")
  play(tab, ashdowns, [:cut(2, 1)])
  expect tab.is_disabled("Clear")
}
