import random
import test_tabs { BrowserTab, css, open_tab }
import ./charter { Founding }
import ./earlier_tab { in_earlier_tab }
import ./families { Family, ashdowns }
import ./ring { Work }
import ./samples { charter_for }
import ./solutions { solution }
import ./steps {
  all_saved, begin_again, copy_saved, correct, families_listed, forget, found, give_it, pass_it_on,
  play, recut_for_ada, serve, take_it_back, text_of, yes,
}
import ./words { Word }

with test_tabs

const cuts: List<Work> = [:cut(0, 1), :cut(1, 1), :cut(2, 1)]

fn engraving(tab: BrowserTab) -> Text { text_of(tab, ".new-gold button") }

test "a tab of an earlier release changes only the draft that it works on" {
  tab = open_tab("/")
  play(tab, ashdowns, [cuts[0]])
  tab.click("Engrave go")
  recut_for_ada(tab, 1)
  in_earlier_tab(tab, "ledger", old_tab => old_tab.draft(:engrave(0, [:wait])))
  expect engraving(tab) == "wait"
  recut_for_ada(tab, 0)
  expect engraving(tab) == "go"
}

test "whichever release works on Jasper, he has his draft for each cut until either begins again" {
  set_time_limit(120s)
  var rng = random.new(each(1, 2, 3)), cut = 0
  tab = open_tab("/")
  play(tab, ashdowns, [cuts[cut]])

  // Of the drafts that an earlier release makes in a row, it keeps only the last.
  var saved_here = List.filled(3, Text("")), shown = List.filled(3, Text(""))
  for _ in 0..40 {
    word = [Word.go, :wait, :stay][rng.below(3)]
    is_earlier = rng.chance(0.5)
    match rng.below(7) {
      0..=2 => if is_earlier {
        in_earlier_tab(tab, "ledger", old_tab => old_tab.draft(:engrave(0, [word])))
        shown = saved_here
        shown[cut] = word.text
      } else {
        if not tab.is_disabled("Clear") { tab.click("Clear") }
        tab.click("Engrave {word.text}")
        shown[cut] = word.text
      }
      3..=5 => {
        cut = rng.below(3)
        if is_earlier {
          in_earlier_tab(tab, "ledger", old_tab => old_tab.take_back())
          in_earlier_tab(tab, "ledger", old_tab => old_tab.give(cuts[cut]))
        } else {
          recut_for_ada(tab, cut)
        }
      }
      else => {
        if is_earlier {
          in_earlier_tab(tab, "ledger", old_tab => old_tab.begin_again())
          in_earlier_tab(tab, "ledger", old_tab => old_tab.give(cuts[cut]))
        } else {
          begin_again(tab, "Ashdowns")
          play(tab, ashdowns, [cuts[cut]])
        }

        (saved_here, shown) = (List.filled(3, Text("")), List.filled(3, Text("")))
      }
    }

    if not is_earlier { saved_here = shown }
    expect engraving(tab) == shown[cut]
  }
}

// A killed browser comes back with its storage as it was a while before, but with all its files.
fn lose_saves_since(tab: BrowserTab, on_disk: [Text?]) {
  for i, key in ["ledger", "founded"] { tab.store(:local, key, on_disk[i], is_heard: false) }
}

fn crash(tab: BrowserTab, on_disk: [Text?]) {
  lose_saves_since(tab, on_disk)
  tab.reload()
}

// Every family and how far it has got, and the book and the bench of the one that's being served.
fn all_shown(tab: BrowserTab) -> List<Text> {
  tab.click("Families")
  rows = tab.texts(css("#families li"))
  tab.click("Close")
  rows + tab.texts(css(".book, .bench"))
}

// Makes a save of any kind, or nothing if the kind that's drawn isn't on offer.
fn save_something(tab: BrowserTab, edit rng: random.Rng, step: Int) {
  listed = families_listed(tab)
  place = rng.below(listed.size)
  row = "#families li:nth-child({place + 1})"
  match rng.below(10) {
    0..=2 => if tab.count(css(".bench")) > 0 {
      for target in ["Hint", give_it, pass_it_on] { tab.click(target) }
    }
    3 => if tab.count(css(".bench")) > 0 {
      tab.click(if tab.is_disabled("Clear") { "Hint" } else { "Clear" })
    }
    4 => if tab.count(css(".chapter")) > 0 { tab.click(take_it_back) }
    5 => _ = found(tab, ["Fox", "Ann", "Bob", "Town {step}"], "keep gold")
    6 => for target in ["Families", css("{row} .primary")] { tab.click(target) }
    7 => {
      tab.click("Families")
      again = css("{row} [aria-label^=Begin]")
      has_begun = tab.count(again) > 0
      if has_begun { tab.click(again) }
      tab.click(if has_begun { yes } else { "Close" })
    }
    8 => if listed.size > 4 { correct(tab, listed[4], [("Town", "Town {step}")]) }
    else => if listed.size > 4 {
      forget(tab, listed[4])
      tab.click("Close")
    }
  }
}

test "however many saves a crash takes, the page comes back as it was" {
  set_time_limit(5m)
  var rng = random.new(each(1, 2, 3))
  tab = open_tab("/")
  var history = [all_saved(tab)].list()
  for step in 0..30 {
    save_something(tab, edit rng, step)
    history.push(all_saved(tab))
    if rng.chance(0.4) {
      before = all_shown(tab)
      crash(tab, history[rng.below(history.size)])
      expect all_shown(tab) == before
    }
  }
}

test "a save that had no backup when its tab was closed gets one as the page opens" {
  (tab, other) = (open_tab("/"), open_tab("/", browser: "other"))
  play(tab, ashdowns, [cuts[0]])
  copy_saved(tab, other, is_heard: false)
  other.reload()
  crash(other, [none, none])
  expect other.count(css(".chapter")) == 1
}

const lives: List<Work> = solution(ashdowns)

const other_way = Work.engrave(0, [:go])

fn lives_in(tab: BrowserTab) -> Int { tab.count(css(".book .chapter")) }

test "a crash doesn't bring back an earlier release's saves over this one's" {
  set_time_limit(120s)
  tab = open_tab("/")
  var history = [all_saved(tab)].list()
  for served in 0..4 {
    if served == 1 {
      play(tab, ashdowns, lives[..2], from: 1)
    } else {
      in_earlier_tab(tab, "ledger", old_tab => old_tab.give(lives[served]))
    }

    history.push(all_saved(tab))
  }

  for step in each(
    [Text("Hint")].list(),
    ["Take it back from Walter", "Take it back from Lettie", "Clear"],
    ["Families", "Begin the Ashdowns again", yes],
  ) {
    tab.click(step)
  }

  before = all_shown(tab)
  crash(tab, history[each(0..5)])
  expect all_shown(tab) == before
}

test "recovery doesn't undo what an earlier release has saved since the backup" {
  tab = open_tab("/")
  play(tab, ashdowns, lives[..2])
  is_begun_again = each(true, false)
  in_earlier_tab(tab, "ledger", old_tab => {
    if is_begun_again { old_tab.begin_again() } else { old_tab.give(lives[2]) }
  })

  tab.reload()
  expect lives_in(tab) == if is_begun_again { 0 } else { 3 }
}

test "what an earlier release does after a crash is kept, beside what's recovered" {
  set_time_limit(120s)
  (jaspers, lives_after) = each((lives[1], 3), (other_way, 2))
  tab = open_tab("/")
  play(tab, ashdowns, lives[..1])
  on_disk = all_saved(tab)
  play(tab, ashdowns, lives[..3], from: 1)
  _ = found(tab, ["Fox", "Ann", "Bob", "Ely"], "go")
  tab.click("Hint")
  foxes = text_of(tab, ".bench")

  lose_saves_since(tab, on_disk)
  joneses = charter_for("go").founding
  in_earlier_tab(tab, "ledger", old_tab => old_tab.give(jaspers), is_heard: false)
  in_earlier_tab(tab, "founded", old_tab => {
    (old_tab.founded, old_tab.family) = ([joneses], :founded(0))
    old_tab.give(joneses.solution[0])
  }, is_heard: false)

  tab.reload()
  expect text_of(tab, "#book-title") == "The Chronicle of the Joneses" and lives_in(tab) == 1
  serve(tab, "Foxes")
  expect text_of(tab, ".bench") == foxes
  serve(tab, "Ashdowns")
  expect lives_in(tab) == lives_after
}

test "an earlier release's lives after a crash are kept, even if it was this one's first visit" {
  tab = open_tab("/")
  in_earlier_tab(tab, "ledger", old_tab => old_tab.give(lives[0]))
  on_disk = all_saved(tab)
  play(tab, ashdowns, lives[..2], from: 1)
  lose_saves_since(tab, on_disk)
  for work in lives[1..3] {
    in_earlier_tab(tab, "ledger", old_tab => old_tab.give(work), is_heard: false)
  }

  tab.reload()
  expect lives_in(tab) == 3
}

test "a busy tab of an earlier release undoes nothing, and what it saves is kept too" {
  set_time_limit(120s)
  tab = open_tab("/")
  joneses = found(tab, ["Jones", "Mair", "Owen", "Tenby"], "go")
  last_heard = all_saved(tab)
  play(tab, joneses.family, joneses.solution[..1])
  _ = found(tab, ["Fox", "Ann", "Bob", "Ely"], "go")

  lose_saves_since(tab, last_heard)
  change = each("hint", "correct", "forget")
  in_earlier_tab(tab, "founded", old_tab => match change {
    "hint" => old_tab.draft(:engrave(0, [:wait]))
    "correct" => old_tab.founded[0] = Founding {
      ..joneses,
      family: Family { ..joneses.family, home: "Rhyl" },
    }
    else => (old_tab.founded[0], old_tab.family) = (none, :ashdown)
  })

  town = if change == "correct" { "Rhyl" } else { "Tenby" }
  expect families_listed(tab).last() == "The Foxes of Ely"
  expect families_listed(tab).has("The Joneses of {town}") == (change != "forget")
  if change == "forget" { return }
  serve(tab, "Joneses")
  expect lives_in(tab) == 1
}

test "work that's done after a ledger couldn't be read outlasts a crash, and the text is kept" {
  tab = open_tab("/")
  tab.store(:local, "ledger", "banana")
  play(tab, ashdowns, lives[..1])
  tab.store(:local, "ledger.unread", none)
  crash(tab, [some("banana"), none])
  expect lives_in(tab) == 1 and tab.stored(:local, "ledger.unread") == "banana"

  // This text is new, so it may hold newer work.
  crash(tab, [some("cherry"), none])
  expect tab.count(css(".alert")) == 1 and tab.stored(:local, "ledger") == "cherry"
}

test "work that couldn't be saved is saved with the next, once there's room" {
  tab = open_tab("/")
  play(tab, ashdowns, lives[..1])
  tab.set_storage_full(true)
  play(tab, ashdowns, lives[..2], from: 1)
  expect tab.screen().contains("couldn't be saved")
  tab.set_storage_full(false)
  play(tab, ashdowns, lives[..3], from: 2)
  expect lives_in(tab) == 3 and not tab.screen().contains("couldn't be saved")
  tab.reload()
  expect lives_in(tab) == 3
}
