import test_tabs { BrowserTab, css, open_tab }
import ./families { Family, ashdowns, marrables, penhallows, quills }
import ./solutions { solution }
import ./steps { engraved_words, place_of, play, text_of }

with test_tabs

fn serve(tab: BrowserTab, family: Family) {
  tab.click("Families")
  tab.click("Serve the {family.surname}s")
}

test "each of the other families can be played to a perfect end" {
  tab = open_tab("/")
  family = each(marrables, quills, penhallows)
  serve(tab, family)
  play(tab, family, solution(family))
  expect text_of(tab, ".score") == "18 of 18"
  tab.click("Serve another family")
  expect tab.texts(css(".progress"))[place_of(family)] == "Finished. 18 of 18 turned out well."
}

test "a family's chronicle and draft are kept while another is served, and don't stray" {
  tab = open_tab("/")
  play(tab, ashdowns, [:cut(0, 1)])
  tab.click("Engrave go")
  serve(tab, marrables)
  expect engraved_words(tab) == "keep family and love never follow luck"
  expect tab.count(css(".book .chapter")) == 0

  tab.reload()
  expect text_of(tab, ".heir h2") == "Kitty the Restless"
  tab.click("Families")
  expect tab.texts(css(".progress"))[..2]
    == ["Jasper is next. 2 of 3 turned out well.", "Not begun."]
  tab.click("Serve the Ashdowns")
  expect engraved_words(tab) == "love never leave home keep gold go"
}

test "beginning again asks first" {
  tab = open_tab("/")
  play(tab, ashdowns, [:cut(2, 1)])
  tab.click("Families")
  tab.click("Begin the Ashdowns again")
  tab.press("escape")
  expect tab.texts(css(".progress"))[0] == "Jasper is next. 3 of 3 turned out well."

  tab.click("Begin the Ashdowns again")
  tab.click(css(".confirm .danger"))
  expect tab.count(css("dialog")) == 0
  expect engraved_words(tab) == "trust love never leave home keep gold"
}
