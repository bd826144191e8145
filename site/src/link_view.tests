import test_tabs { BrowserTab, css, open_tab, role }
import ./dealer { deal }
import ./link { fragment_for }
import ./names { Names }
import ./samples { charter_for, wedding_with }
import ./steps {
  all_saved, copy_link, engraved_words, families_listed, fill_form, found, found_joneses, give_it,
  play, serve, take_it_back, text_of,
}
import ./wedding { Wedding }

with test_tabs

const odd_names = ["Ó Néill", "Zoë & <b>", "J#1?", "100% Cork"]

const notice = "This link can’t be read. It may have lost its end. Nothing has changed."

test "a link brings the same heirs to another browser, and none of the chronicle" {
  founder = open_tab("/")
  founding = found(founder, odd_names, "keep gold but wander")
  (heirs, unplayed_link) = (text_of(founder, ".lineage ol"), copy_link(founder))
  play(founder, founding.family, founding.solution[..2])
  link = copy_link(founder)
  expect link == unplayed_link and founder.is_visible("The link is copied.")

  friend = open_tab(link, browser: "friend")
  expect text_of(friend, "dialog h2") == "The Ó Néills of 100% Cork"
  expect text_of(friend, "dialog i") == "Keep gold, but wander."
  expect text_of(friend, ".couple") == "So says the wedding ring of Zoë & <b> and J#1?."
  if each(true, false) { friend.click("Not now") } else { friend.press("escape") }
  friend.reload()
  expect friend.count(css("dialog")) == 0 and all_saved(friend) == [none, none]

  friend.visit(link)
  friend.click("Serve them")
  friend.reload()
  expect friend.count(css("dialog")) == 0 and friend.count(css(".chapter")) == 0
  expect text_of(friend, ".lineage ol") == heirs
  expect text_of(friend, ".wedding").starts_with("J#1? Ó Néill marries Zoë & <b> at 100% Cork, ")
  expect copy_link(friend) == link
}

test "the link of a family that you have returns you to its chronicle as it stands" {
  tab = open_tab("/")
  founding = found_joneses(tab)
  play(tab, founding.family, founding.solution[..2])
  tab.click("Hint")
  (link, bench) = (copy_link(tab), text_of(tab, ".bench"))
  if each(true, false) { serve(tab, "Quills") }

  tab.visit(link)
  tab.click("Serve them")
  expect text_of(tab, ".bench .heir h2").starts_with(founding.family.heirs[2].name)
  expect text_of(tab, ".bench") == bench and families_listed(tab).size == 5
}

test "two tabs that both accept a link add its family once" {
  link = "/#" + fragment_for(charter_for("go").founding)
  (tab, other) = (open_tab(link), open_tab(link))
  for step in ["Serve them", "Hint", give_it] { tab.click(step) }
  other.click("Serve them")
  expect other.count(css(".book .chapter")) == 1 and families_listed(other).size == 5
}

test "a link that has lost its end can't be read, and changes nothing" {
  tab = open_tab("/")
  founding = found(tab, odd_names, "keep gold but wander")
  play(tab, founding.family, founding.solution[..2])
  (link, bench, saved) = (copy_link(tab), text_of(tab, ".bench"), all_saved(tab))
  tab.visit(link[..link.size - each(1, 10, link.size - 4)])
  expect tab.texts(role(:alert)) == [notice] and tab.count(css("dialog")) == 0
  expect text_of(tab, ".bench") == bench and all_saved(tab) == saved

  tab.click("Hint")
  expect tab.count(css(".prospect.well")) == 3
  tab.click("Play on")
  tab.reload()
  expect tab.texts(role(:alert)) == []
}

test "a link whose family breaks a rule can't be read" {
  var founding = charter_for("go").founding
  founding.family.heirs[3].name = founding.family.heirs[1].name
  tab = open_tab("/#" + fragment_for(founding))
  expect tab.texts(role(:alert)) == [notice] and all_saved(tab) == [none, none]
  expect engraved_words(tab) == "trust love never leave home keep gold"
}

test "a founded family's ending has their link, and the four have none" {
  set_time_limit(120s)
  tab = open_tab("/")
  tab.click("Families")
  expect not tab.is_visible("Copy their link")
  tab.click("Close")
  founding = found_joneses(tab)
  play(tab, founding.family, founding.solution)
  tab.click("Copy their link")
  expect tab.copied() is some(link) and link.ends_with("/#" + fragment_for(founding))
}

type LockedClipboard {}

LockedClipboard is Copier {
  fn write(self, _text: Str) -> Copier.write { :refused }
}

test "a link that the browser won't copy is shown" with Copier = LockedClipboard {} {
  tab = open_tab("/")
  founding = found_joneses(tab)
  for step in ["Families", "Copy their link"] { tab.click(step) }
  expect tab.value(css(".uncopied input")).ends_with("/#" + fragment_for(founding))
  expect tab.is_focused(css(".uncopied input")) and not tab.is_visible("The link is copied.")
}

test "a link that's shown goes when the names are corrected" with Copier = LockedClipboard {} {
  set_time_limit(120s)
  tab = open_tab("/")
  founding = found_joneses(tab)
  play(tab, founding.family, founding.solution)
  for step in ["Copy their link", "Families", css("dialog button", text: "Copy their link")] {
    tab.click(step)
  }

  expect tab.count(css(".uncopied")) == 2
  tab.click("Correct their names")
  tab.type("Bride", "Mari")
  tab.click("Save the names")
  expect tab.count(css(".uncopied")) == 0
}

test "the longest names and motto fit a phone, from the form to the ending" {
  set_time_limit(3m)
  tab = open_tab("/")
  tab.resize(360, 740)
  name = "W".repeat(30)
  fill_form(tab, [name, name, name, name], "go ".repeat(18))
  expect not tab.overflows_horizontally(css(".founding"))
  tab.reload()

  names = Names { surname: name, bride: name, groom: name, town: name }
  charter = deal(Wedding { ..wedding_with("go ".repeat(18)), names }, 1)
  tab.visit("/#" + fragment_for(charter.founding))
  expect not tab.overflows_horizontally(css("dialog"))
  tab.click("Serve them")
  expect not tab.overflows_horizontally(css("html"))
  for step in ["Hint", give_it] { tab.click(step) }
  expect not tab.overflows_horizontally(css("html"))
  for step in [take_it_back, "Clear"] { tab.click(step) }
  play(tab, charter.founding.family, charter.founding.solution)
  expect not tab.overflows_horizontally(css("html"))
  for step in ["Families", "Forget them"] { tab.click(step) }
  expect not tab.overflows_horizontally(css("dialog.roomy"))
  expect not tab.overflows_horizontally(css(".confirm"))
}

test "a link whose town or heir has 50,000 accents can't be read, and changes nothing" {
  var founding = charter_for("go").founding
  name = "e" + "\u{301}".repeat(50_000)
  if each(true, false) { founding.family.town = name } else { founding.family.heirs[5].name = name }
  tab = open_tab("/#" + fragment_for(founding))
  expect tab.texts(role(:alert)) == [notice] and all_saved(tab) == [none, none]
}

test "a town of 500 code points can be founded and sent, and neither form takes one more" {
  town = "e" + "\u{301}".repeat(499)
  objection = "The town has more than 500 Unicode code points, counting each accent as one."
  tab = open_tab("/")
  fill_form(tab, ["Jones", "Mair", "Owen", town + "\u{301}"], "go")
  expect tab.is_disabled("Found them") and text_of(tab, ".objections") == objection
  tab.type("Town", " {town} ")
  tab.click("Found them")

  friend = open_tab(copy_link(tab), browser: "friend")
  friend.click("Serve them")
  expect families_listed(friend)[4..] == ["The Joneses of {town}"]
  for step in ["Families", "Correct their names"] { friend.click(step) }
  friend.type("Town", town + "\u{301}")
  expect friend.is_disabled("Save the names") and text_of(friend, ".objections") == objection
}
