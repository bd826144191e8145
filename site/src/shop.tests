import json
import random
import test_tabs { BrowserTab, css, open_blank_tab, open_tab, role, wait }
import ./earlier_tab { expect_earlier_tabs_can_save }
import ./families { ashdowns, penhallows, the_four }
import ./plain_game { random_game }
import ./solutions { solution }
import ./steps {
  copy_saved, do_work, engraved_words, fill_form, found_joneses, give, give_it, pass_it_on,
  place_of, play, recut_for_ada, take_it_back, text_of, yes,
}
import ./words { words_of }

with test_tabs

test "two tabs that take turns lose no family's work, and show the same chronicle" {
  set_time_limit(120s)
  var rng = random.new(each(1, 2, 3))
  tabs = [open_tab("/"), open_tab("/")]
  var family = ashdowns, served = [0, 0, 0, 0]
  for _ in 0..30 {
    tab = tabs[rng.below(2)]
    other = the_four[rng.below(4)]
    count = served[place_of(family)]
    match rng.below(10) {
      0 => tab.reload()
      1 | 2 => {
        steps.serve(tab, "{other.surname}s")
        family = other
      }
      3 => if served[place_of(other)] > 0 {
        steps.begin_again(tab, "{other.surname}s")
        (family, served[place_of(other)]) = (other, 0)
      }
      4 => if count > 0 {
        tab.click("Take it back from {family.heirs[count - 1].name}")
        served[place_of(family)] -= 1
      }
      else => if count < 6 {
        if tab.count(css(".telling")) > 0 { tab.click(pass_it_on) }
        if not tab.is_disabled("Clear") { tab.click("Clear") }
        give(tab, Chronicle(family, solution(family)).chapters[count])
        served[place_of(family)] += 1
      }
    }

    lived = served[place_of(family)]
    for each_tab in tabs {
      expect text_of(each_tab, "#book-title") == "The Chronicle of the {family.surname}s"
      expect each_tab.count(css(".chapter")) == lived
      expect each_tab.count(css(".chapter .passage.well")) == 3 * lived
    }
  }

  tabs[0].click("Families")
  for i, progress in tabs[0].texts(css(".progress")) {
    choices = 3 * served[i]
    expect progress.ends_with(
      if choices == 0 { "Not begun." } else { " {choices} of {choices} turned out well." }
    )
  }
}

// ledger.tests pins all four families. This shows that the page loads such a ledger.
test "a ledger that's already saved tells the same lives" {
  tab = open_tab("/")
  tab.store(
    :local,
    "ledger",
    `{"family":"quill","works":{"quill":[{"cut":[4,2]},{"engrave":[5,["and_","never_"]]}]}}`,
  )
  tab.reload()
  expect tab.texts(css(".book blockquote"))
    == ["Fear not love; travel; spend gold.", "Fear not love, and never travel; spend gold."]
}

test "the game goes on when it can't be saved, and says so" {
  tab = open_tab("/")
  play(tab, ashdowns, [:cut(2, 1)])
  tab.set_storage_full(true)
  for step in ["Engrave go", "Give it to Jasper"] { tab.click(step) }
  expect text_of(tab, ".telling h2") == "Jasper the Lavish"
  expect tab.screen().contains("couldn't be saved")
}

test "a draft is dropped when another tab changes the ring that it was made on" {
  (tab, other) = (open_tab("/"), open_tab("/"))
  play(tab, ashdowns, [:cut(2, 1)])
  tab.click("Engrave go")
  for step in ["Take it back from Ada", "Clear"] { other.click(step) }
  play(other, ashdowns, [:cut(0, 1)])
  expect text_of(tab, ".bench .heir h2") == "Jasper the Lavish"
  expect engraved_words(tab) == "love never leave home keep gold"
}

test "a draft is dropped when another tab turns to a family whose ring is just the same" {
  (tab, other) = (open_tab("/"), open_tab("/"))

  // Both rings end up as plain bands of 40 mm.
  play(tab, ashdowns, [:cut(0, 7), :engrave(0, [:go]), :cut(0, 1)])
  steps.serve(tab, "Penhallows")
  play(tab, penhallows, [:engrave(0, [:go]), :cut(0, 8)])
  tab.click("Engrave go")
  steps.serve(other, "Ashdowns")
  expect text_of(tab, ".bench .heir h2") == "Walter the Thrifty"
  expect tab.is_disabled("Give it to Walter")
}

// Saves this work for the Ashdowns as another tab would, while `tab` is asleep and doesn't hear.
fn save_unheard(tab: BrowserTab, works: List<Work>) {
  saved = `{"works":{"ashdown":` + json.encode(works) + "}}"
  tab.store(:local, "ledger", saved, is_heard: false)
}

test "a tab that's out of date doesn't wipe a family by serving it" {
  tab = open_tab("/")
  steps.serve(tab, "Quills")
  tab.click("Families")
  save_unheard(tab, solution(ashdowns))
  tab.click("Serve the Ashdowns")
  expect tab.count(css(".book .chapter")) == 6
}

test "a tab that's out of date catches up, and doesn't give or take back over later lives" {
  tab = open_tab("/")
  play(tab, ashdowns, [:cut(2, 1)])
  tab.click("Engrave go")
  save_unheard(tab, solution(ashdowns)[..3])
  tab.click(each("Give it to Jasper", "Take it back from Ada", "Engrave go"))
  expect tab.count(css(".book .chapter")) == 3
  expect text_of(tab, ".bench .heir h2") == "Walter the Thrifty"
  expect tab.has_text(css(".toast"), "Another tab has changed this chronicle")
}

test "a tab that's out of date gives the work that it shows, and not another tab's draft" {
  (tab, asleep) = (open_tab("/"), open_tab("/", browser: "asleep"))
  tab.click("Cut never, word 3")
  copy_saved(tab, asleep)
  tab.click("Cut trust, word 1")
  copy_saved(tab, asleep, is_heard: false)
  for step in ["Give it to Ada", "Pass it on to Jasper"] { asleep.click(step) }
  expect asleep.texts(css(".book blockquote")) == ["Leave home; keep gold; trust love."]
}

// Another version of the page may have saved it, and may be back.
test "looking at a family doesn't erase saved work that this version refuses" {
  tab = open_tab("/")
  works = `"quill":[{"cut":[4,2]},{"engrave":[5,["solitude","solitude"]]}]`
  tab.store(:local, "ledger", `{"works":{` + works + "}}")
  steps.serve(tab, "Quills")
  expect tab.stored(:local, "ledger") is some(saved) and saved.contains(works)
}

test "work that's still on the bench outlasts a reload" {
  tab = open_tab("/")
  play(tab, ashdowns, [:cut(2, 1)])
  for step in ["Add the gold before keep, word 3", "Engrave never", "Engrave but"] {
    tab.click(step)
  }

  tab.reload()
  expect engraved_words(tab) == "keep gold trust love leave home never but"
}

test "going back to look at an earlier heir loses none of the later work" {
  tab = open_tab("/")
  play(tab, ashdowns, solution(ashdowns)[..3])
  tab.click("Engrave go")
  for name in ["Lettie", "Jasper", "Ada"] { tab.click("Take it back from {name}") }
  tab.reload()
  for name in ["Ada", "Jasper", "Lettie"] {
    expect not tab.is_disabled("Give it to {name}")
    tab.click("Give it to {name}")
    tab.click(pass_it_on)
  }

  expect tab.count(css(".book .passage.well")) == 9 and text_of(tab, ".new-gold button") == "go"
}

test "each cut for Ada keeps the later work that was done on it, until the family begins again" {
  (trust, never_) = (0, 2)
  tab = open_tab("/")
  play(tab, ashdowns, [:cut(never_, 1), :engrave(0, [:never_]), :cut(1, 1)])
  for name in ["Lettie", "Jasper"] { tab.click("Take it back from {name}") }
  recut_for_ada(tab, trust)
  do_work(tab, words_of("love never leave home keep gold"), :engrave(0, [:go]))
  recut_for_ada(tab, never_)
  tab.reload()
  expect text_of(tab, ".advice") == "Keep gold; trust love; never leave home."
  for step in ["Give it to Jasper", "Pass it on to Lettie"] { tab.click(step) }
  expect text_of(tab, ".sawn").replace(" ", "") == "HOME"
  expect text_of(tab, ".advice") == "Trust love; never leave; keep gold."

  tab.click("Take it back from Jasper")
  recut_for_ada(tab, trust)
  expect text_of(tab, ".advice") == "Keep gold; go; love; never leave home."

  steps.begin_again(tab, "Ashdowns")
  play(tab, ashdowns, [:cut(trust, 1)])
  expect tab.is_disabled("Clear")
  recut_for_ada(tab, never_)
  expect tab.is_disabled("Clear")
}

// Wanders off in one of the ways that change no work, and comes back to the same bench.
fn wander(tab: BrowserTab, edit rng: random.Rng, family: Family, served: Size) {
  other = the_four[(place_of(family) + 1 + rng.below(3)) % 4]
  match rng.below(4) {
    0 => tab.reload()
    1 => {
      steps.serve(tab, "{other.surname}s")
      tab.click("Hint")
      steps.serve(tab, "{family.surname}s")
    }
    2 => {
      steps.serve(tab, "{other.surname}s")
      tab.click("Hint")
      tab.click("Give it to {other.heirs[0].name}")
      steps.begin_again(tab, "{other.surname}s")
      steps.serve(tab, "{family.surname}s")
    }
    else => {
      heirs = family.heirs[rng.below(served + 1)..served]
      for heir in heirs.reversed() { tab.click("Take it back from {heir.name}") }
      if rng.chance(0.5) { tab.reload() }
      for heir in heirs {
        tab.click("Give it to {heir.name}")
        tab.click(pass_it_on)
      }
    }
  }
}

test "however you wander off in a game, you find the bench and the book as you left them" {
  set_time_limit(120s)
  family = each(the_four)
  var rng = random.new(u64(place_of(family)))
  tab = open_tab("/")
  steps.serve(tab, "{family.surname}s")
  for served, turn in random_game(family, 3) {
    do_work(tab, turn.before, turn.work)
    left = (engraved_words(tab), text_of(tab, ".sawn"), text_of(tab, ".book"))
    for _ in 0..2 {
      wander(tab, edit rng, family, served)
      expect (engraved_words(tab), text_of(tab, ".sawn"), text_of(tab, ".book")) == left
    }

    tab.click("Give it to {turn.heir.name}")
    tab.click(pass_it_on)
  }
}

test "a saved draft that the tools couldn't have made is left off the bench" {
  work = each(`{"cut":[0,1]}`, `{"engrave":[6,["go"]]}`, `{"engrave":[0,["solitude","love"]]}`)
  saved = `{"family":"ashdown","after":[{"cut":[2,1]}],"work":` + work + "}"
  tab = open_tab("/")
  tab.store(:local, "ledger", `{"works":{"ashdown":[{"cut":[2,1]}]},"drafts":[` + saved + "]}")
  expect text_of(tab, ".measure") == "12 of 12 mm left. Engrave at least one word."
}

test "beginning again clears the family's drafts too" {
  tab = open_tab("/")
  play(tab, ashdowns, [:cut(2, 1), :engrave(0, [:go])])
  steps.begin_again(tab, "Ashdowns")
  expect tab.is_disabled("Clear")
  play(tab, ashdowns, [:cut(2, 1)])
  expect tab.is_disabled("Clear")
}

const unreadable_ledger = `{"works":{"ashdown":[{"cut":[2,1]},{"engrave":[0,["banana"]]}]}}`

const unreadable_notice =
  "Your saved work couldn’t be read, and hasn’t been erased. You can play on."

fn open_with(ledger: Str) -> BrowserTab {
  tab = open_blank_tab()
  tab.store(:local, "ledger", ledger)
  tab.visit("/")
  tab
}

fn notices(tab: BrowserTab) -> List<Text> { tab.texts(role(:alert)) }

test "saved work that can't be read gets a notice, and is set aside at the next save" {
  tab = open_with(unreadable_ledger)
  expect text_of(tab, ".bench .heir h2") == "Ada the Timid"
  expect notices(tab) == [unreadable_notice]
  tab.reload()
  expect notices(tab) == [unreadable_notice]

  tab.click("Cut never, word 3")
  expect notices(tab) == []
  expect tab.stored(:local, "ledger.unread") == unreadable_ledger
}

test "whatever can't be read, every tab says so until something is saved, and the text is kept" {
  set_time_limit(120s)
  text = each("", "null", `{"works":{"ashdown":[{"cut":[2,`, `{"family":"smith"}`, `{"drafts":[3]}`)
  (tab, other) = (open_with(text), open_tab("/"))

  // None of this saves anything.
  for step in ["How it works", "Close", "Families", "Serve the Ashdowns", "Turn the ring left"] {
    tab.click(step)
  }

  wait(1m)
  expect notices(tab) == [unreadable_notice] and notices(other) == [unreadable_notice]
  expect tab.stored(:local, "ledger") == text

  for step in each(["Cut gold, word 7"][..], ["Hint"][..], ["Families", "Serve the Quills"][..]) {
    tab.click(step)
  }

  expect notices(tab) == [] and notices(other) == []
  tab.reload()
  expect notices(tab) == [] and tab.stored(:local, "ledger.unread") == text
}

test "a ledger that becomes unreadable while the page is open gets the notice too" {
  tab = open_tab("/")
  play(tab, ashdowns, [:cut(2, 1)])
  tab.store(:local, "ledger", unreadable_ledger)
  expect notices(tab) == [unreadable_notice]
}

test "a save that fails leaves the unread text where it was, and the notice with it" {
  tab = open_with(unreadable_ledger)
  tab.set_storage_full(true)
  tab.click("Cut never, word 3")
  expect tab.stored(:local, "ledger") == unreadable_ledger
  expect notices(tab).has(unreadable_notice) and not tab.is_disabled("Give it to Ada")
}

test "a first visit has no notice, and nor has a ledger that can be read, even if its work is refused" {
  expect notices(open_tab("/")) == []
  text = each("\{}", `{"works":{"quill":[{"cut":[4,2]}]}}`, `{"works":{"ashdown":[{"cut":[9,9]}]}}`)
  expect notices(open_with(text)) == []
}

test "a tab from before there were founded families can still read the ledger, and loses none" {
  tab = open_tab("/")
  play(tab, ashdowns, [:cut(2, 1)])
  before = tab.stored(:local, "ledger")
  founding = found_joneses(tab)
  play(tab, founding.family, founding.solution[..2])
  expect tab.stored(:local, "ledger") == before

  // This is what that tab would save.
  tab.store(:local, "ledger", `{"family":"quill","works":{"ashdown":[{"cut":[2,1]}]},"drafts":[]}`)
  tab.reload()
  expect text_of(tab, "#book-title") == "The Chronicle of the Joneses"
  expect tab.count(css(".book .chapter")) == 2
}

test "founded families that can't be read get the notice, and take none of the four's work with them" {
  tab = open_tab("/")
  play(tab, ashdowns, [:cut(2, 1)])
  tab.store(:local, "founded", `{"founded":[3]}`)
  expect notices(tab) == [unreadable_notice] and tab.count(css(".book .chapter")) == 1
  _ = found_joneses(tab)
  expect notices(tab) == [] and tab.stored(:local, "founded.unread") == `{"founded":[3]}`
}

test "a family can be founded and played when nothing can be saved, and no other loses its work" {
  tab = open_tab("/")
  tab.set_storage_full(true)
  play(tab, ashdowns, [:cut(2, 1)])
  fill_form(tab, ["Fox", "Ann", "Bob", "Hull"], "wait")
  for step in ["Found them", "Hint", give_it, "Families"] { tab.click(step) }
  progress = tab.texts(css(".progress"))
  expect progress[0].ends_with("3 of 3 turned out well.")
  expect progress[4].ends_with("3 of 3 turned out well.")
  expect tab.screen().contains("couldn't be saved")
}

test "whatever this release saves, a tab of an earlier one can save over it" {
  set_time_limit(120s)
  tab = open_tab("/")
  for is_founded in [false, true] {
    if is_founded { _ = found_joneses(tab) }
    for step in [
      "Hint", give_it, pass_it_on, "Hint", "Clear",
      take_it_back, give_it, "Families",
      css("[aria-label^=Begin]"), yes,
    ] {
      tab.click(step)
      expect_earlier_tabs_can_save(tab)
    }
  }

  steps.correct(tab, "The Joneses of Tenby", [("Town", "Ely")])
  expect_earlier_tabs_can_save(tab)
  for step in ["Families", "Forget them", yes, "Serve the Quills"] {
    tab.click(step)
    expect_earlier_tabs_can_save(tab)
  }
}
