// Loading what's saved, a storage that's full, and crashes.
import json
import random
import test_tabs { BrowserTab, css, open_tab }
import ./families { ashdowns }
import ./solutions { solution }
import ./steps {
  all_saved, all_shown, copy_saved, correct, crash, families_listed, fill_form, forget, found,
  give_it, lives_in, pass_it_on, play, take_it_back, text_of, yes,
}

with test_tabs

// ledger.tests pins all four families. This shows that the page loads such a ledger.
test "a ledger that's already saved tells the same lives" {
  tab = open_tab("/")
  tab.store(
    :local,
    "ledger",
    `{"family":"quill","works":{"quill":[{"cut":[4,2]},{"engrave":[5,["and_","never_"]]}]}}`,
  )
  tab.reload()
  expect tab.texts(css(".book blockquote"))
    == ["Fear not love; travel; spend gold.", "Fear not love, and never travel; spend gold."]
}

// If this fails, think of the saves that people have, and the tabs that they've left open.
test "a save is stored and backed up in the form that earlier releases know" {
  tab = open_tab("/")
  earlier = `{"works":{"quill":[{"cut":[4,2]}]}}`
  tab.store(:local, "ledger", earlier)
  tab.click("Cut never, word 3")
  text = tab.stored(:local, "ledger") else panic("nothing was saved")
  number = (text.cut_text(`\"number\":`).1 else panic("it has no number")).cut(',').0

  works = `"works":{"quill":[{"cut":[4,2]}]`
  drafts = `"drafts":[{"family":"ashdown","after":[],"work":{"cut":[2,1]}}`
  duplicate = `{"family":"ashdown",` + works + "}," + drafts + `],"founded":[]}`
  note = json.quote(`note: {"number":` + number + `,"ledger":` + duplicate + "}")
  six_cuts = List.filled(6, `{"cut":[0,0]}`).join(",")
  seal = `{"family":"ashdown","after":[` + six_cuts + `],"work":{"cut":[0,0]}}`
  expect text == `{"family":"ashdown",` + "{works},{note}:[]},{drafts},{seal}]}"
  expect tab.stored_file("ledger/saved/{number}")?.text() == text
  expect tab.stored_file("ledger/found/{number}")?.text() == earlier
}

test "the game goes on when it can't be saved, and says so" {
  tab = open_tab("/")
  play(tab, ashdowns, [:cut(2, 1)])
  tab.set_storage_full(true)
  for step in ["Engrave go", "Give it to Jasper"] { tab.click(step) }
  expect text_of(tab, ".telling h2") == "Jasper the Lavish"
  expect tab.screen().contains("couldn't be saved")
}

test "a family can be founded and played when nothing can be saved, and no other loses its work" {
  tab = open_tab("/")
  tab.set_storage_full(true)
  play(tab, ashdowns, [:cut(2, 1)])
  fill_form(tab, ["Fox", "Ann", "Bob", "Hull"], "wait")
  for step in ["Found them", "Hint", give_it, "Families"] { tab.click(step) }
  progress = tab.texts(css(".progress"))
  expect progress[0].ends_with("3 of 3 turned out well.")
  expect progress[4].ends_with("3 of 3 turned out well.")
  expect tab.screen().contains("couldn't be saved")
}

test "work that couldn't be saved is saved with the next, once there's room" {
  lives = solution(ashdowns)
  tab = open_tab("/")
  play(tab, ashdowns, lives[..1])
  tab.set_storage_full(true)
  play(tab, ashdowns, lives[..2], from: 1)
  expect tab.screen().contains("couldn't be saved")
  tab.set_storage_full(false)
  play(tab, ashdowns, lives[..3], from: 2)
  expect lives_in(tab) == 3 and not tab.screen().contains("couldn't be saved")
  tab.reload()
  expect lives_in(tab) == 3
}

// Makes a save of any kind, or nothing if the kind that's drawn isn't on offer.
fn save_something(tab: BrowserTab, edit rng: random.Rng, step: Int) {
  listed = families_listed(tab)
  place = rng.below(listed.size)
  row = "#families li:nth-child({place + 1})"
  match rng.below(10) {
    0..=2 => if tab.count(css(".bench")) > 0 {
      for target in ["Hint", give_it, pass_it_on] { tab.click(target) }
    }
    3 => if tab.count(css(".bench")) > 0 {
      tab.click(if tab.is_disabled("Clear") { "Hint" } else { "Clear" })
    }
    4 => if tab.count(css(".chapter")) > 0 { tab.click(take_it_back) }
    5 => _ = found(tab, ["Fox", "Ann", "Bob", "Town {step}"], "keep gold")
    6 => for target in ["Families", css("{row} .primary")] { tab.click(target) }
    7 => {
      tab.click("Families")
      again = css("{row} [aria-label^=Begin]")
      has_begun = tab.count(again) > 0
      if has_begun { tab.click(again) }
      tab.click(if has_begun { yes } else { "Close" })
    }
    8 => if listed.size > 4 { correct(tab, listed[4], [("Town", "Town {step}")]) }
    else => if listed.size > 4 {
      forget(tab, listed[4])
      tab.click("Close")
    }
  }
}

test "however many saves a crash takes, the page comes back as it was" {
  set_time_limit(5m)
  var rng = random.new(each(1, 2, 3))
  tab = open_tab("/")
  var history = [all_saved(tab)].list()
  for step in 0..30 {
    save_something(tab, edit rng, step)
    history.push(all_saved(tab))
    if rng.chance(0.4) {
      before = all_shown(tab)
      crash(tab, history[rng.below(history.size)])
      expect all_shown(tab) == before
    }
  }
}

test "a save that had no backup when its tab was closed gets one as the page opens" {
  (tab, other) = (open_tab("/"), open_tab("/", browser: "other"))
  play(tab, ashdowns, [:cut(0, 1)])
  copy_saved(tab, other, is_heard: false)
  other.reload()
  crash(other, [none, none])
  expect other.count(css(".chapter")) == 1
}
