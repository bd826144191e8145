import test_tabs { css, open_tab }
import ./families { ashdowns }
import ./solutions { solution }
import ./steps { play, styled, text_of }

with test_tabs

test "a whole chronicle ends with everything that the ring has said" {
  tab = open_tab("/")
  play(tab, ashdowns, solution(ashdowns))
  expect tab.texts(css(".ending li i")) == [
    "Trust love; never leave home; keep gold.",
    "Leave home; keep gold; trust love.",
    "Keep gold; trust love; leave not; wait; go home.",
    "Wait; go home; keep gold; leave not.",
    "Shun gold; leave not; wait; go home; keep family.",
    "Leave; go home; keep family; shun gold.",
    "Leave; love heals; go home; keep family; shun gold.",
  ]
  expect text_of(tab, ".score") == "18 of 18"
  expect tab.count(css(".book .chapter")) == 6

  // Joan's reading says nothing of love, so that one choice was her own.
  expect text_of(tab, ".epilogue").starts_with(
    "Of 18 choices, the ring decided 17, and 18 turned out well. What’s left of the wedding motto is “leave home keep gold”."
  )

  // Ada's ring is the second hoop, and starts at her first word.
  expect tab.texts(css(".hoop"))[1].replace(" ", "") == "LEAVEHOMEKEEPGOLDTRUSTLOVE"
  expect tab.count(css(".hoop")) == 7

  // Jasper starts after "home", which takes 5 mm and a ninth of the 4 to spare, out of 48.
  expect styled(tab, ".hoop:nth-of-type(3)", "rotate").is_near(-40.83, 0.01)
}

test "a ring that never makes sense decides nothing, and its chronicle can be copied" {
  tab = open_tab("/")
  play(tab, ashdowns, [
    :cut(0, 7),
    :engrave(0, [:and_, :but]),
    :cut(0, 1),
    :engrave(0, [:gold]),
    :cut(0, 1),
    :engrave(0, [:but]),
  ])

  // By nature alone, the six heirs get 1, 1, 1, 1, 2 and 2 right.
  expect text_of(tab, ".score") == "8 of 18"
  expect text_of(tab, ".epilogue").starts_with(
    "Of 18 choices, the ring decided 0, and 8 turned out well. Not one word of the wedding motto is left."
  )

  tab.click("Copy the chronicle")
  expect tab.is_visible("The chronicle is copied.")
  copied = tab.copied() else panic("nothing was copied")
  expect copied.contains("1849. Jasper, nephew of Ada. The ring is let out from 36 mm to 48 mm")
  expect not copied.contains("says the ring")
}
