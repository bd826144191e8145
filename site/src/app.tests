import test_tabs { css, open_tab, wait }
import ./families { ashdowns }
import ./steps { engraved_words, play, text_of }

with test_tabs

test "the page opens on the wedding ring, as its first heir would read it" {
  tab = open_tab("/")
  expect engraved_words(tab) == "trust love never leave home keep gold"
  expect text_of(tab, ".heir h2") == "Ada the Timid"
  expect text_of(tab, ".nature")
    .starts_with("By nature she would stay single, save and above all stay home.")
  expect tab.texts(css(".lineage small"))[4..6] == ["romantic, 40 mm", "best: single, save, stay"]
  expect text_of(tab, ".advice") == "Never leave home; keep gold; trust love."
  expect tab.texts(css(".readings i")) == [
    "Trust love; never leave home; keep gold.",
    "Never leave home; keep gold; trust love.",
    "Leave home; keep gold; trust love never.",
    "Keep gold; trust love; never leave home.",
  ]
  expect text_of(tab, ".readings .chosen i") == "Never leave home; keep gold; trust love."
  expect text_of(tab, ".prospect h3") == "Best to marry / Best to save / Best to leave home"
  expect text_of(tab, ".prospect.well h3") == "Best to marry / Best to save"
  expect text_of(tab, ".measure") == "The words take 38 mm. Cut at least 2 mm."
}

test "the pointer is at the word where the heir starts" {
  tab = open_tab("/")

  // "Trust" and "love" take 11 mm, and two sevenths of the 4 to spare, out of 42.
  expect tab.attribute(css(".pointer"), "transform") is some(turn)
    and turn.starts_with("rotate(104.08")
  expect tab.count(css(".pearl")) == 3
}

test "sawing a word out changes the reading and the forecast" {
  tab = open_tab("/")
  tab.click("Cut never, word 3")
  expect text_of(tab, ".sawn").replace(" ", "") == "NEVER"
  expect text_of(tab, ".advice") == "Leave home; keep gold; trust love."
  expect tab.texts(css(".forecast"))
    == ["Would marry: “trust love”", "Would save: “keep gold”", "Would leave home: “leave home”"]
  expect text_of(tab, ".measure") == "The words take 32 mm. They fit."

  tab.click("Clear")
  expect tab.count(css(".sawn")) == 0 and tab.is_disabled("Clear")
}

test "a cut that leaves no sentence leaves the heir to her nature" {
  tab = open_tab("/")
  tab.press_in("Cut keep, word 6", "enter")
  expect text_of(tab, ".advice") == "No advice at all."
  expect tab.count(css(".pointer")) == 0 and tab.count(css(".readings li")) == 0
  expect tab.texts(css(".forecast"))
    == ["Would stay single, by nature", "Would save, by nature", "Would stay home, by nature"]
}

test "a draft is dropped when another tab moves the ring on" {
  (tab, other) = (open_tab("/"), open_tab("/"))
  tab.click("Cut gold, word 7")
  play(other, ashdowns, [:cut(2, 1)])
  expect text_of(tab, ".bench .heir h2") == "Jasper the Lavish"
  expect engraved_words(tab) == "leave home keep gold trust love"
  expect tab.is_disabled("Give it to Jasper")
}

test "saved work that breaks the rules is left out" {
  tab = open_tab("/")
  tab.store(
    :local,
    "ledger",
    `{"works":{"ashdown":[{"cut":[2,1]},{"engrave":[0,["solitude","wander"]]}]}}`,
  )
  tab.reload()
  expect text_of(tab, ".bench .heir h2") == "Jasper the Lavish"
}

test "no run of clicks breaks the page" {
  set_time_limit(5m)
  tab = open_tab("/")
  tab.run_random_steps(150)
}

test "a hint lays out work in place of the draft, and leaves the giving to you" {
  tab = open_tab("/")
  tab.click("Cut gold, word 7")
  tab.click("Hint")
  expect text_of(tab, ".sawn").replace(" ", "") == "NEVER"
  expect tab.count(css(".prospect.well")) == 3 and tab.count(css(".chapter")) == 0
}

test "a hint owns up when it can't make everything go well" {
  tab = open_tab("/")
  play(tab, ashdowns, [:cut(0, 7), :engrave(0, [:gold])])
  tab.click("Hint")
  expect tab.has_text(css(".toast"), "can only make 1 of the 3 go well")
}

test "every scene fits a phone, and opens at its top" {
  set_time_limit(120s)
  tab = open_tab("/")
  tab.resize(360, 740)
  expect text_of(tab, ".goals .well") == "marry / save"
  for step in ["Hint", "Give it to Ada", "Pass it on to Jasper", "Engrave go", "How it works"] {
    tab.click(step)
    wait(2s)
    expect not tab.overflows_horizontally(css("html"))
    if step == "Pass it on to Jasper" { expect tab.bounding_box(css("h1")).y >= 0.0 }
  }
}
