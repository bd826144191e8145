import test_tabs { BrowserTab, css, open_tab }
import ./steps { engraved_words, text_of }

with test_tabs

// Jasper's ring says "leave home keep gold trust love", and gains 12 mm.
fn open_at_jasper() -> BrowserTab {
  tab = open_tab("/")
  for step in ["Cut never, word 3", "Give it to Ada", "Pass it on to Jasper"] { tab.click(step) }
  tab
}

test "new words go in at the joint that's chosen, and move with it" {
  tab = open_at_jasper()
  expect tab.is_disabled("Give it to Jasper")
  expect text_of(tab, ".measure") == "12 of 12 mm left. Engrave at least one word."

  tab.click("Engrave never")
  expect engraved_words(tab) == "leave home keep gold trust love never"
  tab.click("Add the gold before keep, word 3")
  tab.click("Engrave but")
  expect engraved_words(tab) == "keep gold trust love leave home never but"
  expect text_of(tab, ".advice") == "Leave home never, but keep gold; trust love."
  expect text_of(tab, ".measure") == "2 of 12 mm left."

  tab.click("Give it to Jasper")
  expect text_of(tab, ".telling .resizing")
    == "The ring is let out from 36 mm to 48 mm, and gains “never but”. Though he is lavish, every reading tells him to save. He starts at “leave”."
  expect tab.count(css(".dial .gold-2")) == 2 and tab.count(css(".dial .gold-0")) == 6
}

test "a word that doesn't fit can't be engraved until another is rubbed out" {
  tab = open_at_jasper()
  tab.click("Engrave wander")
  expect tab.attribute("Engrave stay", "aria-disabled") == "false"
  expect tab.attribute("Engrave never", "aria-disabled") == "true"
  tab.press_in("Engrave never", "enter")
  expect text_of(tab, ".new-gold button") == "wander"

  tab.click("Engrave go")
  tab.click("Rub out wander, new word 1")
  tab.click("Engrave never")
  expect text_of(tab, ".new-gold button") == "go / never"
}

test "a band with every word cut away can be engraved afresh" {
  tab = open_tab("/")
  for i, word in ["trust", "love", "never", "leave", "home", "keep", "gold"] {
    tab.click("Cut {word}, word {i + 1}")
  }

  for step in ["Give it to Ada", "Pass it on to Jasper", "Engrave marry"] { tab.click(step) }
  expect engraved_words(tab) == "marry" and text_of(tab, ".advice") == "Marry."
}

test "the joint that's chosen is the one that's marked, and any new word can be rubbed out" {
  tab = open_at_jasper()
  tab.press_in("Add the gold before keep, word 3", "space")
  expect tab.attribute(css(`.joint[aria-pressed="true"]`), "aria-label")
    == "Add the gold before keep, word 3"
  for step in ["Engrave go", "Engrave but", "Engrave wait", "Rub out but, new word 2"] {
    tab.click(step)
  }

  expect engraved_words(tab) == "keep gold trust love leave home go wait"
}

test "every word has a punch, which gives its width and its own meaning" {
  tab = open_at_jasper()
  punches = tab.texts(css(".punch")).map(text => text.replace(" ", ""))
  expect punches.sorted() == Word.all.map(word => "{word.text}{word.text.size + 1}").sorted()
  expect tab.attribute("Engrave hurts", "data-tip") == "After a thing: against it."
}

expect gloss(:heals) == "After a thing: for it."
expect gloss(:love) == "Alone: marry. Whoever prizes it will marry. Before a thing: for it."
expect gloss(:leave) == "Alone: leave home. Before a thing: against it."
expect gloss(:save) == "Alone: save. Before “gold”: for it."
expect gloss(:solitude) == "Whoever prizes it will stay single."
expect not gloss(each(Word.all)).is_empty()
