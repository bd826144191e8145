import random
import test_tabs { BrowserTab, css, open_tab }
import ./earlier_tab { in_earlier_tab }
import ./families { ashdowns }
import ./ring { Work }
import ./steps { all_saved, copy_saved, correct, families_listed, found, play, text_of }
import ./words { Word }

with test_tabs

const cuts: List<Work> = [:cut(0, 1), :cut(1, 1), :cut(2, 1)]

fn recut_for_ada(tab: BrowserTab, cut: Work) {
  for step in ["Take it back from Ada", "Clear"] { tab.click(step) }
  play(tab, ashdowns, [cut])
}

fn engraving(tab: BrowserTab) -> Text { text_of(tab, ".new-gold button") }

test "a tab of an earlier release changes only the draft that it works on" {
  tab = open_tab("/")
  play(tab, ashdowns, [cuts[0]])
  tab.click("Engrave go")
  recut_for_ada(tab, cuts[1])
  in_earlier_tab(tab, "ledger", old_tab => old_tab.draft(:engrave(0, [:wait])))
  expect engraving(tab) == "wait"
  recut_for_ada(tab, cuts[0])
  expect engraving(tab) == "go"
}

test "whichever release works on Jasper, he has his draft for each cut until either begins again" {
  set_time_limit(120s)
  var rng = random.new(each(1, 2, 3)), cut = 0
  tab = open_tab("/")
  play(tab, ashdowns, [cuts[cut]])

  // Of the drafts that an earlier release makes in a row, it keeps only the last.
  var saved_here = List.filled(3, Text("")), shown = List.filled(3, Text(""))
  for _ in 0..40 {
    word = [Word.go, :wait, :stay][rng.below(3)]
    is_earlier = rng.chance(0.5)
    match rng.below(7) {
      0..=2 => if is_earlier {
        in_earlier_tab(tab, "ledger", old_tab => old_tab.draft(:engrave(0, [word])))
        shown = saved_here
        shown[cut] = word.text
      } else {
        if not tab.is_disabled("Clear") { tab.click("Clear") }
        tab.click("Engrave {word.text}")
        shown[cut] = word.text
      }
      3..=5 => {
        cut = rng.below(3)
        if is_earlier {
          in_earlier_tab(tab, "ledger", old_tab => old_tab.take_back())
          in_earlier_tab(tab, "ledger", old_tab => old_tab.give(cuts[cut]))
        } else {
          recut_for_ada(tab, cuts[cut])
        }
      }
      else => {
        if is_earlier {
          in_earlier_tab(tab, "ledger", old_tab => old_tab.begin_again())
          in_earlier_tab(tab, "ledger", old_tab => old_tab.give(cuts[cut]))
        } else {
          for step in ["Families", "Begin the Ashdowns again", css(".confirm .danger")] {
            tab.click(step)
          }

          play(tab, ashdowns, [cuts[cut]])
        }

        (saved_here, shown) = (List.filled(3, Text("")), List.filled(3, Text("")))
      }
    }

    if not is_earlier { saved_here = shown }
    expect engraving(tab) == shown[cut]
  }
}

// A killed browser comes back with its storage as it was a while before, but with all its files.
fn lose_saves_since(tab: BrowserTab, on_disk: [Text?]) {
  for i, key in ["ledger", "founded"] { tab.store(:local, key, on_disk[i], is_heard: false) }
}

fn crash(tab: BrowserTab, on_disk: [Text?]) {
  lose_saves_since(tab, on_disk)
  tab.reload()
}

// Every family and how far it has got, and the book and the bench of the one that's being served.
fn all_shown(tab: BrowserTab) -> List<Text> {
  tab.click("Families")
  rows = tab.texts(css("#families li"))
  tab.click("Close")
  rows + tab.texts(css(".book, .bench"))
}

// Makes a save of any kind, or nothing if the kind that's drawn isn't on offer.
fn save_something(tab: BrowserTab, edit rng: random.Rng, step: Int) {
  listed = families_listed(tab)
  place = rng.below(listed.size)
  row = "#families li:nth-child({place + 1})"
  match rng.below(10) {
    0..=2 => if tab.count(css(".bench")) > 0 {
      for target in ["Hint", css(".actions .primary"), css(".telling button")] { tab.click(target) }
    }
    3 => if tab.count(css(".bench")) > 0 {
      tab.click(if tab.is_disabled("Clear") { "Hint" } else { "Clear" })
    }
    4 => if tab.count(css(".chapter")) > 0 { tab.click(css(".lineage button")) }
    5 => _ = found(tab, ["Fox", "Ann", "Bob", "Town {step}"], "keep gold")
    6 => for target in ["Families", css("{row} .primary")] { tab.click(target) }
    7 => {
      tab.click("Families")
      again = css("{row} [aria-label^=Begin]")
      has_begun = tab.count(again) > 0
      if has_begun { tab.click(again) }
      tab.click(if has_begun { css(".confirm .danger") } else { "Close" })
    }
    8 => if listed.size > 4 { correct(tab, listed[4], [("Town", "Town {step}")]) }
    else => if listed.size > 4 {
      tab.click("Families")
      tab.click(css("button[aria-description='{listed[4]}']", text: "Forget them"))
      for target in [css(".confirm .danger"), "Close"] { tab.click(target) }
    }
  }
}

test "however many saves a crash takes, the page comes back as it was" {
  set_time_limit(5m)
  var rng = random.new(each(1, 2, 3))
  tab = open_tab("/")
  var history = [all_saved(tab)].list()
  for step in 0..30 {
    save_something(tab, edit rng, step)
    history.push(all_saved(tab))
    if rng.chance(0.4) {
      before = all_shown(tab)
      crash(tab, history[rng.below(history.size)])
      expect all_shown(tab) == before
    }
  }
}

test "a save that had no backup when its tab was closed gets one as the page opens" {
  (tab, other) = (open_tab("/"), open_tab("/", browser: "other"))
  play(tab, ashdowns, [cuts[0]])
  copy_saved(tab, other, false)
  other.reload()
  crash(other, [none, none])
  expect other.count(css(".chapter")) == 1
}
