import test_tabs { BrowserTab, css, open_tab }
import ./families { Family, ashdowns, marrables, penhallows, quills }
import ./solutions { solution }
import ./steps {
  all_saved, copy_link, copy_saved, engraved_words, families_listed, forget, found, found_joneses,
  give_it, place_of, play, serve, take_it_back, text_of, yes,
}

with test_tabs

test "the heading counts the families, in words up to twelve" {
  set_time_limit(120s)
  tab = open_tab("/")
  var headings = List<Text>()
  for count in 0..=9 {
    if count > 0 { _ = found(tab, ["Fox", "Ann", "Bob", "Town {count}"], "go") }
    tab.click("Families")
    headings.push(text_of(tab, "#families-title"))
    tab.click("Close")
  }

  expect headings[0] == "Four families, four rings"
  expect headings[8..] == ["Twelve families, twelve rings", "13 families, 13 rings"]
}

test "each of the other families can be played to a perfect end" {
  tab = open_tab("/")
  family = each(marrables, quills, penhallows)
  serve(tab, "{family.surname}s")
  play(tab, family, solution(family))
  expect text_of(tab, ".score") == "18 of 18"
  tab.click("Serve another family")
  expect tab.texts(css(".progress"))[place_of(family)] == "Finished. 18 of 18 turned out well."
}

test "a family's chronicle and draft are kept while another is served, and don't stray" {
  tab = open_tab("/")
  play(tab, ashdowns, [:cut(0, 1)])
  tab.click("Engrave go")
  serve(tab, "Marrables")
  expect engraved_words(tab) == "keep family and love never follow luck"
  expect tab.count(css(".book .chapter")) == 0

  tab.reload()
  expect text_of(tab, ".heir h2") == "Kitty the Restless"
  tab.click("Families")
  expect tab.texts(css(".progress"))[..2]
    == ["Jasper is next. 2 of 3 turned out well.", "Not begun."]
  tab.click("Serve the Ashdowns")
  expect engraved_words(tab) == "love never leave home keep gold go"
}

test "beginning again asks first" {
  tab = open_tab("/")
  play(tab, ashdowns, [:cut(2, 1)])
  tab.click("Families")
  tab.click("Begin the Ashdowns again")
  tab.press("escape")
  expect tab.texts(css(".progress"))[0] == "Jasper is next. 3 of 3 turned out well."

  tab.click("Begin the Ashdowns again")
  tab.click(yes)
  expect tab.count(css("dialog")) == 0
  expect engraved_words(tab) == "trust love never leave home keep gold"
}

test "forgetting asks first, and gives the bench back to the Ashdowns as they were" {
  tab = open_tab("/")
  play(tab, ashdowns, [:cut(2, 1)])
  tab.click("Engrave go")
  bench = text_of(tab, "main")
  serve(tab, "Quills")
  founding = found_joneses(tab)
  heirs = text_of(tab, ".lineage ol")
  for step in ["Hint", give_it] { tab.click(step) }
  (link, saved) = (copy_link(tab), all_saved(tab))

  tab.click("Families")
  expect tab.count(css("dialog button", text: "Forget them")) == 1
  tab.click("Forget them")
  expect text_of(tab, ".confirm h2") == "Forget the Joneses?"
  tab.click("Cancel")
  expect all_saved(tab) == saved and tab.count(css("dialog h3")) == 5

  for step in ["Forget them", yes] { tab.click(step) }
  expect tab.count(css("dialog h3")) == 4 and tab.is_focused(css("#families"))
  expect text_of(tab, "main") == bench
  expect tab.stored(:local, "founded") is some(left) and not left.contains("Jones")

  tab.visit(link)
  tab.click("Serve them")
  expect text_of(tab, ".lineage ol") == heirs and tab.count(css(".chapter")) == 0
  expect tab.is_disabled("Clear") and tab.is_disabled("Give it to {founding.family.heirs[0].name}")
}

test "forgetting a family that isn't at the bench leaves the bench alone" {
  tab = open_tab("/")
  _ = found_joneses(tab)
  _ = found(tab, ["Fox", "Ann", "Bob", "Hull"], "wait")
  serve(tab, "Joneses")
  for step in ["Hint", give_it] { tab.click(step) }
  scene = text_of(tab, "main")
  forget(tab, "The Foxes of Hull")
  expect tab.texts(css("dialog h3"))[4..] == ["The Joneses of Tenby"]
  expect text_of(tab, "main") == scene and tab.count(css(".telling")) == 1
}

test "forgetting a family while one of the four is at the bench leaves their life being told" {
  tab = open_tab("/")
  _ = found(tab, ["Fox", "Ann", "Bob", "Ely"], "go")
  serve(tab, "Quills")
  for step in ["Hint", "Give it to Honora"] { tab.click(step) }
  forget(tab, "The Foxes of Ely")
  tab.click("Close")
  expect text_of(tab, ".telling h2") == "Honora the Aloof"
  tab.reload()
  expect text_of(tab, ".bench .heir h2") == "Fintan the Restless"
  expect families_listed(tab).size == 4
}

test "another tab follows when a family is forgotten, even while it's asking about them" {
  (tab, other) = (open_tab("/"), open_tab("/"))
  founding = found_joneses(tab)
  play(tab, founding.family, founding.solution[..1])
  for step in ["Families", each("Begin the Joneses again", "Forget them")] { other.click(step) }
  forget(tab, "The Joneses of Tenby")
  expect text_of(other, "#book-title") == "The Chronicle of the Ashdowns"
  if other.count(css(".confirm")) > 0 { other.click(yes) }
  other.reload()
  expect families_listed(other).size == 4
}

test "nothing that's pressed in a tab that missed the forgetting brings the family back" {
  set_time_limit(120s)
  (tab, asleep) = (open_tab("/"), open_tab("/", browser: "asleep"))
  play(tab, ashdowns, [:cut(2, 1)])
  serve(tab, "Quills")
  founding = found_joneses(tab)
  play(tab, founding.family, founding.solution[..1])
  tab.click("Hint")
  copy_saved(tab, asleep)
  forget(tab, "The Joneses of Tenby")
  copy_saved(tab, asleep, is_heard: false)
  expect text_of(asleep, "#book-title") == "The Chronicle of the Joneses"

  steps: List<Text> = each(
    [Text("Hint")].list(),
    ["Clear"],
    [give_it],
    [take_it_back],
    ["Families", "Begin the Joneses again", yes],
    ["Families", "Forget them", yes],
  )

  for step in steps { asleep.click(step) }
  expect asleep.screen().contains("Another tab has changed this chronicle")
    == not steps.has("Forget them")
  expect text_of(asleep, ".bench .heir h2") == "Jasper the Lavish"
  asleep.reload()
  expect all_saved(asleep) == all_saved(tab) and families_listed(asleep).size == 4
}
