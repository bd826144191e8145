import random
import test_tabs { BrowserTab, css, open_tab }
import ./earlier_tab { in_earlier_tab }
import ./families { ashdowns }
import ./ring { Work }
import ./steps { play, text_of }
import ./words { Word }

with test_tabs

const cuts: List<Work> = [:cut(0, 1), :cut(1, 1), :cut(2, 1)]

fn recut_for_ada(tab: BrowserTab, cut: Work) {
  for step in ["Take it back from Ada", "Clear"] { tab.click(step) }
  play(tab, ashdowns, [cut])
}

fn engraving(tab: BrowserTab) -> Text { text_of(tab, ".new-gold button") }

test "a tab of an earlier release changes only the draft that it works on" {
  tab = open_tab("/")
  play(tab, ashdowns, [cuts[0]])
  tab.click("Engrave go")
  recut_for_ada(tab, cuts[1])
  in_earlier_tab(tab, "ledger", old_tab => old_tab.draft(:engrave(0, [:wait])))
  expect engraving(tab) == "wait"
  recut_for_ada(tab, cuts[0])
  expect engraving(tab) == "go"
}

test "whichever release works on Jasper, he has his draft for each cut until either begins again" {
  set_time_limit(120s)
  var rng = random.new(each(1, 2, 3)), cut = 0
  tab = open_tab("/")
  play(tab, ashdowns, [cuts[cut]])

  // Of the drafts that an earlier release makes in a row, it keeps only the last.
  var saved_here = List.filled(3, Text("")), shown = List.filled(3, Text(""))
  for _ in 0..40 {
    word = [Word.go, :wait, :stay][rng.below(3)]
    is_earlier = rng.chance(0.5)
    match rng.below(7) {
      0..=2 => if is_earlier {
        in_earlier_tab(tab, "ledger", old_tab => old_tab.draft(:engrave(0, [word])))
        shown = saved_here
        shown[cut] = word.text
      } else {
        if not tab.is_disabled("Clear") { tab.click("Clear") }
        tab.click("Engrave {word.text}")
        shown[cut] = word.text
      }
      3..=5 => {
        cut = rng.below(3)
        if is_earlier {
          in_earlier_tab(tab, "ledger", old_tab => old_tab.take_back())
          in_earlier_tab(tab, "ledger", old_tab => old_tab.give(cuts[cut]))
        } else {
          recut_for_ada(tab, cuts[cut])
        }
      }
      else => {
        if is_earlier {
          in_earlier_tab(tab, "ledger", old_tab => old_tab.begin_again())
          in_earlier_tab(tab, "ledger", old_tab => old_tab.give(cuts[cut]))
        } else {
          for step in ["Families", "Begin the Ashdowns again", css(".confirm .danger")] {
            tab.click(step)
          }

          play(tab, ashdowns, [cuts[cut]])
        }

        (saved_here, shown) = (List.filled(3, Text("")), List.filled(3, Text("")))
      }
    }

    if not is_earlier { saved_here = shown }
    expect engraving(tab) == shown[cut]
  }
}
