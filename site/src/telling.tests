import test_tabs { css, open_tab }
import ./families { ashdowns }
import ./steps { engraved_words, icons_in, play, styled, text_of }

with test_tabs

test "the ring can't be given until it has been cut" {
  tab = open_tab("/")
  expect tab.is_disabled("Give it to Ada")
  tab.click("Cut never, word 3")
  expect not tab.is_disabled("Give it to Ada")
}

test "the heir wears the resized ring, and lives as was forecast" {
  tab = open_tab("/")
  tab.click("Cut trust, word 1")
  expect text_of(tab, ".prospect.well h3") == "Best to marry / Best to save"
  tab.click("Give it to Ada")

  expect engraved_words(tab) == "love never leave home keep gold"
  expect text_of(tab, ".resizing").ends_with(" Being timid, she starts at “never”.")
  expect text_of(tab, "blockquote") == "Never leave home; keep gold; love."
  expect tab.texts(css(".reason")) == [
    "“Love,” says the ring, to her great alarm.",
    "“Keep gold,” says the ring, which is just what she thought.",
    "“Never leave home,” says the ring, and she is glad to be told.",
  ]
  expect text_of(tab, ".verdict") == "well / well / ill"
  expect tab.texts(css(".outcome"))[2].starts_with("She stays, catches the fever")
  expect tab.attribute(css(".lineage .luck"), "aria-label") == "2 of 3 go well"
}

test "Ada's timidity isn't said to choose the advice that she dreads" {
  tab = open_tab("/")
  for step in ["Cut never, word 3", "Give it to Ada"] { tab.click(step) }
  expect text_of(tab, ".resizing")
    == "The ring is taken in from 42 mm to 36 mm, and loses “never”. Though she is timid, every reading tells her to leave home. She starts at “leave”."
  expect text_of(tab, "blockquote") == "Leave home; keep gold; trust love."
  expect text_of(tab, ".verdict") == "well / well / well"
}

test "Ada's life goes as README.md shows" {
  tab = open_tab("/")
  expect text_of(tab, ".advice") == "Never leave home; keep gold; trust love."
  tab.click("Cut never, word 3")
  expect text_of(tab, ".advice") == "Leave home; keep gold; trust love."
  expect icons_in(tab, ".forecast") == ["tick", "tick", "tick"]
  tab.click("Give it to Ada")
  for words in ["A ferryman", "She marries him", "her purse shut", "Edinburgh", "the night coach"] {
    expect tab.has_text(css(".telling"), words)
  }

  tab.click("Pass it on to Jasper")
  expect text_of(tab, ".tools h2") == "Let it out to 48 mm"
}

test "a life goes into the book once, when the ring is passed on" {
  tab = open_tab("/")
  tab.click("Cut never, word 3")
  tab.click("Give it to Ada")
  expect tab.count(css(".book .chapter")) == 0
  tab.click("Pass it on to Jasper")
  expect text_of(tab, ".book .heir h2") == "Ada the Timid"
  expect text_of(tab, ".bench .heir p") == "Edinburgh, 1849 / son of Ada"
  expect text_of(tab, "[aria-current] .name") == "Jasper"
}

test "taking the ring back undoes the life, and lays the work out again" {
  tab = open_tab("/")
  tab.click("Cut never, word 3")
  tab.click("Give it to Ada")
  tab.click("Take it back from Ada")
  expect tab.count(css(".chapter")) == 0
  expect text_of(tab, ".sawn").replace(" ", "") == "NEVER"
  expect not tab.is_disabled("Give it to Ada")
}

test "the chronicle outlasts a reload" {
  tab = open_tab("/")
  tab.click("Cut never, word 3")
  tab.click("Give it to Ada")
  tab.reload()
  expect text_of(tab, ".book blockquote") == "Leave home; keep gold; trust love."
  expect text_of(tab, ".bench .heir h2") == "Jasper the Lavish"
}

test "a double click takes the ring back from only one heir" {
  tab = open_tab("/")
  play(tab, ashdowns, [:cut(2, 1), :engrave(0, [:go])])
  tab.double_click("Take it back from Jasper")
  expect text_of(tab, ".bench .heir h2") == "Jasper the Lavish"
  expect text_of(tab, ".new-gold button") == "go"
}

test "the worn ring is turned to the heir's first word, and the book keeps a picture of it" {
  tab = open_tab("/")
  tab.click("Cut trust, word 1")
  tab.click("Give it to Ada")

  // She starts after "love", which takes 5 mm and a sixth of the 4 to spare, out of 36.
  expect styled(tab, ".turntable", "rotate").is_near(-56.67, 0.01)
  expect tab.count(css(".lineage .ill")) == 1 and tab.count(css(".lineage .ill:last-child")) == 1

  tab.click("Pass it on to Jasper")
  expect tab.attribute(css(".entry:last-child .small-ring"), "aria-label")
    == "A ring of 36 mm: love never leave home keep gold"
}
