import json
import test_tabs { BrowserTab, css, open_tab }
import ./charter { Founding }
import ./ledger { Ledger }
import ./samples { charter_for }
import ./steps {
  all_saved, copy_link, copy_saved, correct, families_listed, forget, found, give_it,
  open_correction, play, serve, styled, tab_to, take_it_back, text_of, yes,
}

with test_tabs

fn found_jnoeses(tab: BrowserTab) -> Founding {
  found(tab, ["Jnoes", "Mair", "Owen", "Tenby"], "love never fades seek home before gold")
}

fn names_in_form(tab: BrowserTab) -> List<Text> {
  ["Surname", "Bride", "Groom", "Town"].map(label => tab.value(label))
}

// The heirs, the lives and the draft.
fn work_shown(tab: BrowserTab) -> List<Text> {
  [".lineage ol", ".book .chapter", ".bench"].map(selector => text_of(tab, selector))
}

test "the Jnoeses become the Joneses, and keep their heirs, lives and draft in every tab" {
  set_time_limit(120s)
  (tab, other) = (open_tab("/"), open_tab("/"))
  founding = found_jnoeses(tab)
  play(tab, founding.family, founding.solution[..2])
  tab.click("Hint")
  work = work_shown(tab)

  open_correction(tab, "The Jnoeses of Tenby")
  expect names_in_form(tab) == ["Jnoes", "Mair", "Owen", "Tenby"]
  expect tab.count(css(".correcting input")) == 4
  tab.type("Surname", " Jones ")
  tab.click("Save the names")
  expect tab.count(css("dialog")) == 1
    and tab.texts(css("dialog h3"))[4..] == ["The Joneses of Tenby"]
  tab.click("Close")
  if each(false, true) { tab.reload() }

  for it in [tab, other] {
    expect text_of(it, "#book-title") == "The Chronicle of the Joneses"
    expect text_of(it, ".wedding").starts_with("Owen Jones marries Mair at Tenby, ")
    expect work_shown(it) == work and not it.screen().contains("Jnoes")
    expect it.count(css(".book .chapter")) == 2 and not it.is_disabled("Clear")
  }
}

test "a finished chronicle's ending and copy have the corrected names, and the same score" {
  set_time_limit(120s)
  tab = open_tab("/")
  founding = found_jnoeses(tab)
  correct(tab, "The Jnoeses of Tenby", [("Surname", "Jones")])
  play(tab, founding.family, founding.solution)
  tab.click("Copy the chronicle")
  before = tab.copied() else panic("nothing was copied")

  correct(tab, "The Joneses of Tenby", [("Bride", "Mari"), ("Town", "Dinbych-y-pysgod")])
  expect tab.texts(css(".ending .dateline"))[0] == "Mari, 1790"
    and text_of(tab, ".score") == "18 of 18"
  tab.click("Copy the chronicle")
  text = tab.copied() else panic("nothing was copied")
  expect text.contains("Owen Jones marries Mari at Dinbych-y-pysgod")
  expect text.contains("daughter of Mari and Owen")
  expect text == before.replace("Mair", "Mari").replace("Tenby", "Dinbych-y-pysgod")
  for shown in [text, tab.screen()] {
    expect not shown.contains("Mair") and not shown.contains("Tenby")
  }
}

test "the form says why names can't be saved, and closing it saves nothing" {
  tab = open_tab("/")
  _ = found_jnoeses(tab)
  saved = all_saved(tab)
  open_correction(tab, "The Jnoeses of Tenby")
  for (groom, town, said) in [
    ("   ", Text("Tenby"), "They still need a groom."),
    ("Owen", "x".repeat(31), "The town has more than 30 characters."),
  ] {
    tab.type("Groom", groom)
    tab.type("Town", town)
    expect tab.is_disabled("Save the names") and text_of(tab, ".objections") == said
    tab.press_in("Town", "enter")
  }

  tab.type("Town", "x".repeat(30))
  expect not tab.is_disabled("Save the names") and text_of(tab, ".objections") == ""
  if each(true, false) { tab.press("escape") } else { tab.click(css(".correcting header button")) }
  expect tab.count(css("dialog")) == 1 and tab.count(css("dialog h3")) == 5
  expect all_saved(tab) == saved
  tab.click("Correct their names")
  expect names_in_form(tab) == ["Jnoes", "Mair", "Owen", "Tenby"]
}

test "saving the names as they were changes nothing" {
  tab = open_tab("/")
  _ = found_jnoeses(tab)
  tab.click("Hint")
  serve(tab, "Quills")
  saved = all_saved(tab)
  correct(tab, "The Jnoeses of Tenby", [("Town", each("Tenby", " Tenby "))])
  expect all_saved(tab) == saved and tab.count(css("dialog")) == 0
}

test "a corrected family keeps its place in the list, and the bench stays as it was" {
  tab = open_tab("/")
  _ = found(tab, ["Fox", "Ann", "Bob", "Ely"], "go")
  birches = found(tab, ["Birch", "Ann", "Bob", "Wells"], "go")
  (served, heir) = each(("Quills", Text("Honora")), ("Birches", birches.family.heirs[0].name))
  serve(tab, served)
  scene = text_of(tab, "main")

  correct(tab, "The Foxes of Ely", [("Surname", "Lamb")])
  expect text_of(tab, "main") == scene and text_of(tab, ".bench .heir h2").starts_with(heir)
  tab.click("Families")
  expect tab.texts(css("dialog h3")) == [
    "The Ashdowns of Rye", "The Marrables of Ludlow", "The Quills of Kinsale",
    "The Penhallows of Fowey", "The Lambs of Ely", "The Birches of Wells",
  ]
  expect tab.texts(css("#families li")).map(row => row.contains("Correct their names"))
    == [false, false, false, false, true, true]
}

test "the ring on the bench stays as it was turned" {
  tab = open_tab("/")
  _ = found_jnoeses(tab)
  tab.click("Turn the ring right")
  correct(tab, "The Jnoeses of Tenby", [("Surname", "Jones")])
  expect styled(tab, ".turntable", "rotate") == 60.0
}

test "a life that's being told goes on being told, with the corrected names" {
  tab = open_tab("/")
  _ = found_jnoeses(tab)
  for step in ["Hint", give_it] { tab.click(step) }
  correct(tab, "The Jnoeses of Tenby", [("Bride", "Mari")])
  expect text_of(tab, ".telling .kinship") == "daughter of Mari and Owen"
}

test "a link has the names that the family had when it was copied, and a friend can correct theirs" {
  founder = open_tab("/")
  founding = found_jnoeses(founder)
  first_link = copy_link(founder)
  correct(founder, "The Jnoeses of Tenby", [("Surname", "Jones")])
  (first, second) =
    (open_tab(first_link, browser: "first"), open_tab(copy_link(founder), browser: "second"))
  for (friend, title) in [(first, "The Jnoeses of Tenby"), (second, "The Joneses of Tenby")] {
    expect text_of(friend, "dialog h2") == title
    expect text_of(friend, "dialog i") == "Love never fades; seek home before gold."
    expect friend.texts(css("dialog li")) == founding.family.heirs.map(heir => heir.name)
    friend.click("Serve them")
    expect text_of(friend, ".lineage ol") == text_of(founder, ".lineage ol")
  }

  correct(second, "The Joneses of Tenby", [("Groom", "Ówain & <b>")])
  expect text_of(second, ".wedding").starts_with("Ówain & <b> Jones marries Mair at Tenby, ")
  expect text_of(founder, ".wedding").starts_with("Owen Jones marries")
}

test "a link with other names adds a second family, which can't be corrected into the first" {
  tab = open_tab("/")
  founding = found_jnoeses(tab)
  play(tab, founding.family, founding.solution[..2])
  link = copy_link(tab)
  correct(tab, "The Jnoeses of Tenby", [("Surname", "Jones")])
  tab.visit(link)
  tab.click("Serve them")
  expect families_listed(tab)[4..] == ["The Joneses of Tenby", "The Jnoeses of Tenby"]
  expect tab.count(css(".chapter")) == 0

  saved = all_saved(tab)
  open_correction(tab, "The Jnoeses of Tenby")
  tab.type("Surname", "Jones ")
  expect text_of(tab, ".objections")
    == "You have another family with these names and the same heirs. Forget one of them first."
  tab.press_in("Surname", "enter")
  expect tab.is_disabled("Save the names") and all_saved(tab) == saved
  for step in [css(".correcting header button"), "Serve the Joneses"] { tab.click(step) }
  expect tab.count(css(".book .chapter")) == 2
}

test "a family can be given the names of another whose heirs differ, and their work stays apart" {
  tab = open_tab("/")
  _ = found(tab, ["Fox", "Ann", "Bob", "Ely"], "go")
  lambs = found(tab, ["Lamb", "Ann", "Bob", "Ely"], "go")
  play(tab, lambs.family, lambs.solution[..1])
  correct(tab, "The Foxes of Ely", [("Surname", "Lamb")])
  tab.click("Families")
  expect tab.texts(css("dialog h3"))[4..] == ["The Lambs of Ely", "The Lambs of Ely"]
  expect tab.texts(css(".progress"))[4..]
    == ["Not begun.", "{lambs.family.heirs[1].name} is next. 3 of 3 turned out well."]
}

test "a form that's open while another tab corrects or forgets the family saves nothing, and says why" {
  set_time_limit(120s)
  (tab, other) = (open_tab("/"), open_tab("/", browser: "other"))
  _ = found_jnoeses(tab)
  copy_saved(tab, other)
  open_correction(other, "The Jnoeses of Tenby")
  other.type("Bride", each("Mair", "Mari"))
  if each(true, false) {
    correct(tab, "The Jnoeses of Tenby", [("Surname", "Jones")])
  } else {
    forget(tab, "The Jnoeses of Tenby")
    tab.click("Close")
  }

  is_heard = each(true, false)
  copy_saved(tab, other, is_heard: is_heard)
  if not is_heard { other.click("Save the names") }
  expect text_of(other, ".objections")
    == "Another tab has corrected or forgotten them, so these names can’t be saved."
  expect other.is_disabled("Save the names") and all_saved(other) == all_saved(tab)
  other.press("escape")
  expect other.is_focused(css("#families"))
  expect other.texts(css("dialog h3")) == families_listed(tab)
}

test "correcting in a tab that's out of date loses nothing that the other saved" {
  (tab, asleep) = (open_tab("/"), open_tab("/", browser: "asleep"))
  founding = found_jnoeses(tab)
  copy_saved(tab, asleep)
  play(tab, founding.family, founding.solution[..2])
  _ = found(tab, ["Fox", "Ann", "Bob", "Ely"], "go")
  serve(tab, "Quills")
  tab.click("Hint")
  copy_saved(tab, asleep, is_heard: false)
  for it in [tab, asleep] { correct(it, "The Jnoeses of Tenby", [("Surname", "Jones")]) }
  expect all_saved(asleep) == all_saved(tab) and work_shown(asleep) == work_shown(tab)
}

test "a tab that missed a correction catches up at any press, says so, and loses nothing" {
  set_time_limit(120s)
  (tab, asleep) = (open_tab("/"), open_tab("/", browser: "asleep"))
  founding = found_jnoeses(tab)
  play(tab, founding.family, founding.solution[..1])
  tab.click("Hint")
  copy_saved(tab, asleep)
  correct(tab, "The Jnoeses of Tenby", [("Surname", "Jones")])
  copy_saved(tab, asleep, is_heard: false)
  expect text_of(asleep, "#book-title") == "The Chronicle of the Jnoeses"

  steps: List<Text> = each(
    [Text("Clear")].list(),
    [give_it],
    [take_it_back],
    ["Families", "Begin the Jnoeses again", yes],
    ["Families", "Forget them", yes],
  )

  for step in steps { asleep.click(step) }
  expect asleep.has_text(css(".toast"), "Another tab has changed this chronicle")
  expect text_of(asleep, "#book-title") == "The Chronicle of the Joneses"
  expect all_saved(asleep) == all_saved(tab)
}

test "the longest names can be saved by keyboard on a phone, and the focus goes back to the row" {
  set_time_limit(120s)
  tab = open_tab("/")
  tab.resize(360, 640)
  _ = found_jnoeses(tab)
  tab.press_in("Families", "enter")
  tab_to(tab, "Correct their names")
  for key in ["enter", "escape"] { tab.press(key) }
  expect tab.is_focused("Correct their names")

  tab.press("enter")
  name = "W".repeat(30)
  for label in ["Surname", "Bride", "Groom", "Town"] {
    expect tab.is_focused(label)
    tab.type(label, name)
    tab.press("tab")
  }

  expect not tab.overflows_horizontally(css(".correcting"))
  for target in ["Save the names", "Correct their names"] {
    box = tab.bounding_box(target)
    expect tab.is_focused(target) and box.y >= 0.0 and box.y + box.height <= 640.0
    if target == "Save the names" { tab.press("enter") }
  }

  expect tab.texts(css("dialog h3"))[4..] == ["The {name}s of {name}"]
  expect not tab.overflows_horizontally(css("dialog"))
}

test "a family that was saved with too long a name opens, and can be corrected or forgotten" {
  town = "e" + "\u{301}".repeat(600)
  charter = charter_for("go")
  founding = charter.founding
  var ledger = Ledger()
  ledger.add(charter)
  saved = json.encode(ledger).replace("Tenby", town).replace(founding.family.heirs[5].name, town)
  tab = open_tab("/")
  tab.store(:local, "founded", saved)
  tab.reload()
  play(tab, founding.family, founding.solution[..1])

  if each(true, false) {
    correct(tab, "The Joneses of {town}", [("Town", "Tenby")])
    expect families_listed(tab)[4..] == ["The Joneses of Tenby"] and tab.count(css(".chapter")) == 1
  } else {
    forget(tab, "The Joneses of {town}")
    tab.click("Close")
    expect families_listed(tab).size == 4
  }
}
