import random
import test_tabs { BrowserTab, css, open_tab }
import ./earlier_tab { in_earlier_tab }
import ./families { ashdowns }
import ./ring { Work }
import ./steps { play, text_of }

with test_tabs

const cuts: List<Work> = [:cut(0, 1), :cut(1, 1), :cut(2, 1)]

fn recut_for_ada(tab: BrowserTab, cut: Work) {
  for step in ["Take it back from Ada", "Clear"] { tab.click(step) }
  play(tab, ashdowns, [cut])
}

fn engraving(tab: BrowserTab) -> Text { text_of(tab, ".new-gold button") }

test "a tab of an earlier release changes only the draft that it works on" {
  tab = open_tab("/")
  play(tab, ashdowns, [cuts[0]])
  tab.click("Engrave go")
  recut_for_ada(tab, cuts[1])
  in_earlier_tab(tab, "ledger", old_tab => old_tab.draft(:engrave(0, [:wait])))
  expect engraving(tab) == "wait"
  recut_for_ada(tab, cuts[0])
  expect engraving(tab) == "go"
}
