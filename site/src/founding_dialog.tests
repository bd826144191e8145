import test_tabs { css, open_blank_tab, open_tab }
import ./steps {
  all_saved, begin_again, copy_saved, engraved_words, families_listed, fill_form, found,
  found_joneses, give_it, play, punch_in_form, serve, tab_to, text_of,
}

with test_tabs

const joneses = [" Jones ", "Mair", "Owen", "Tenby"]

test "the Joneses are founded, and keep their heirs" {
  tab = open_tab("/")
  fill_form(tab, joneses, "love never fades seek home before gold")
  expect text_of(tab, ".width") == "The motto takes 39 mm, with 17 left. The ring will be 39 mm."
  expect text_of(tab, ".sentence") == "Love never fades; seek home before gold."
  expect text_of(tab, ".objections") == ""
  tab.click("Found them")

  expect tab.count(css("dialog")) == 0 and tab.is_focused(css("#scene"))
  expect text_of(tab, "#book-title") == "The Chronicle of the Joneses"
  expect text_of(tab, ".wedding").starts_with("Owen Jones marries Mair at Tenby, ")
  expect text_of(tab, ".heir .kinship") == "daughter of Mair and Owen"
  expect text_of(tab, ".heir .eyebrow") == "Tenby, 1818"
  expect any size in 45..=52 { text_of(tab, ".tools h2") == "Let it out to {size} mm" }
  expect families_listed(tab)[3..] == ["The Penhallows of Fowey", "The Joneses of Tenby"]

  heirs = text_of(tab, ".lineage ol")
  tab.reload()
  expect text_of(tab, ".lineage ol") == heirs
  tab.click("Hint")
  expect tab.count(css(".prospect.well")) == 3
  tab.click(give_it)
  expect text_of(tab, ".lineage ol") != heirs
  begin_again(tab, "Joneses")
  expect text_of(tab, ".lineage ol") == heirs
}

test "the form says what's wrong with a motto" {
  (motto, said, marked) = each(
    (
      "seek love but not gold",
      "No sentence could have “not”, word 4, after the words before it.",
      "not",
    ),
    ("gold keep", "No sentence could have “keep”, word 2, after the words before it.", "keep"),
    ("and go", "No sentence could begin with “and”, word 1.", "and"),
    ("keep gold and", "It’s unfinished, so punch some more.", ""),
    ("spend home", "It’s unfinished, so punch some more.", ""),
  )

  tab = open_tab("/")
  fill_form(tab, joneses, motto)
  expect (text_of(tab, ".sentence"), text_of(tab, ".stray")) == (said, marked)
  expect tab.is_disabled("Found them")
  expect text_of(tab, ".objections") == "The motto isn’t a sentence."
}

test "the form says what else is wrong, and Enter doesn't get past it" {
  long = "Llanfairpwllgwyngyllgogerychwyr"
  (names, motto, said) = each(
    (["", "", "", ""], "", "They still need a surname, a bride, a groom, a town and a motto."),
    (joneses, "", "They still need a motto."),
    (["Jones", "Mair", "   ", "Tenby"], "go", "They still need a groom."),
    (["Jones", "Mair", "Owen", long], "go", "The town has more than 30 characters."),
    (
      ["", "Mair", " ", long],
      "gold keep",
      "They still need a surname and a groom. The town has more than 30 characters. The motto isn’t a sentence.",
    ),
  )

  tab = open_tab("/")
  fill_form(tab, names, motto)
  expect tab.is_disabled("Found them") and text_of(tab, ".objections") == said
  tab.press_in("Surname", "enter")
  expect all_saved(tab) == [none, none]
}

test "a word can be rubbed out, and closing the form saves nothing" {
  tab = open_tab("/")
  fill_form(tab, joneses, "seek love but not gold")
  tab.click("Rub out but, word 3")
  expect text_of(tab, ".sentence") == "Seek love, not gold." and not tab.is_disabled("Found them")
  if each(true, false) { tab.press("escape") } else { tab.click(css(".founding header button")) }
  expect tab.count(css("dialog h3")) == 4 and all_saved(tab) == [none, none]
  tab.click("Found a family")
  expect tab.value("Surname") == "" and tab.count(css(".words button")) == 0
}

test "no word can be punched past 56 mm" {
  tab = open_tab("/")
  fill_form(tab, joneses, "never leave home and family keep gold trust love")
  romance = css(".founding [aria-label='Engrave romance']")
  expect tab.attribute(romance, "aria-disabled") == "true"
  tab.press_in(romance, "enter")
  expect text_of(tab, ".width") == "The motto takes 49 mm, with 7 left. The ring will be 49 mm."
  punch_in_form(tab, "wander")
  expect text_of(tab, ".width") == "The motto takes 56 mm, with 0 left. The ring will be 56 mm."
}

test "the longest ring and the shortest motto can both be played to 18 of 18" {
  set_time_limit(120s)
  (motto, task, smallest) = each(
    ("never leave home and family keep gold trust love wander", "Take it in", 43),
    ("go", "Let it out", 40),
  )

  tab = open_tab("/")
  founding = found(tab, joneses, motto)
  size = founding.family.heirs[0].girth
  expect smallest <= size <= smallest + 7 and text_of(tab, ".tools h2") == "{task} to {size} mm"
  play(tab, founding.family, founding.solution)
  expect text_of(tab, ".score") == "18 of 18"
  tab.click("Copy the chronicle")
  expect tab.copied() is some(text)
    and text.starts_with("The Chronicle of the Joneses\n\n1790. Owen Jones marries Mair at Tenby")
}

test "two more families of Ashdowns keep their work apart, and leave the old ledger's as it was" {
  tab = open_blank_tab()
  draft = `{"family":"ashdown","after":[{"cut":[2,1]}],"work":{"engrave":[0,["go"]]}}`
  works = `"works":{"ashdown":[{"cut":[2,1]}]}`
  tab.store(:local, "ledger", `{"family":"ashdown",` + works + `,"drafts":[` + draft + "]}")
  tab.visit("/")
  for _ in 0..2 {
    _ = found(tab, ["Ashdown", "Hester", "Tom", "Edinburgh"], "go")
    expect not tab.texts(css(".offer"))[2].contains("room in Edinburgh")
  }

  for step in ["Hint", give_it, "Families"] { tab.click(step) }
  expect text_of(tab, "#families-title") == "Six families, six rings"
  expect tab.texts(css("dialog h3"))[4..] == List.filled(2, Text("The Ashdowns of Edinburgh"))
  progress = tab.texts(css(".progress"))
  expect progress[0] == "Jasper is next. 3 of 3 turned out well." and progress[4] == "Not begun."
  expect progress[5].ends_with(" is next. 3 of 3 turned out well.")
  tab.click(css("dialog li:first-child .primary"))
  expect engraved_words(tab) == "leave home keep gold trust love go"
}

test "founding in a tab that's out of date loses nothing that the other saved" {
  (tab, other) = (open_tab("/"), open_tab("/", browser: "other"))
  theirs = found(other, ["Fox", "Ann", "Bob", "Hull"], "wait")
  play(other, theirs.family, theirs.solution[..1])
  copy_saved(other, tab, is_heard: false)
  _ = found_joneses(tab)
  expect families_listed(tab)[4..] == ["The Foxes of Hull", "The Joneses of Tenby"]
  serve(tab, "Foxes")
  expect tab.count(css(".book .chapter")) == 1
}

test "a family can be founded by keyboard, and Tab keeps each control in view on a phone" {
  set_time_limit(120s)
  tab = open_tab("/")
  tab.resize(360, 640)
  for step in ["Families", "Found a family"] { tab.press_in(step, "enter") }
  for label in ["Surname", "Bride", "Groom", "Town"] {
    expect tab.is_focused(label)
    tab.type(label, "Kent")
    tab.press("tab")
  }

  for target in [
    css(".founding [aria-label='Engrave go']"),
    css(".founding [aria-label='Engrave not']"),
    "Found them",
  ] {
    tab_to(tab, target)
    box = tab.bounding_box(target)
    expect box.y >= 0.0 and box.y + box.height <= 640.0
    tab.press("enter")
  }

  expect engraved_words(tab) == "go not" and tab.is_focused(css("#scene"))
}
