// Steps and questions that the page tests share.
import json
import test_tabs { BrowserTab, css }
import ./charter { Founding }
import ./chronicle { Chapter, Chronicle }
import ./families { Family, ashdowns, the_four }
import ./ledger { Ledger }
import ./ring { Work }
import ./words { Word }

// Buttons whose labels depend on the heir, or on the question that's being asked.
pub const give_it = css(".actions .primary")
pub const pass_it_on = css(".telling button")
pub const take_it_back = css(".lineage button")
pub const yes = css(".confirm .danger")

// The words that are drawn on the large ring, clockwise from the top.
pub fn engraved_words(tab: BrowserTab) -> Text {
  tab.texts(css(".dial .lettering")).map(text => text.replace(" ", "").lower_ascii()).join(" ")
}

pub fn text_of(tab: BrowserTab, selector: Str) -> Text { tab.texts(css(selector)).join(" / ") }

// Does the work by hand, on a ring that has these words.
pub fn do_work(tab: BrowserTab, words: [Word], work: Work) {
  match work {
    :cut(from, count) => for step in 0..count {
      at = (from + step) % words.size
      tab.press_in("Cut {words[at].text}, word {at + 1}", "enter")
    }
    :engrave(joint, new_words) => {
      // A plain band has no joints to choose from.
      if words.get(joint) is some(word) {
        tab.press_in("Add the gold before {word.text}, word {joint + 1}", "enter")
      }

      for word in new_words { tab.click("Engrave {word.text}") }
    }
  }
}

// Does the chapter's work, and gives the ring to its heir, whose life is then being told.
pub fn give(tab: BrowserTab, chapter: Chapter) {
  do_work(tab, chapter.before.inscription.map(it => it.word), chapter.work)
  tab.click("Give it to {chapter.life.heir.name}")
}

// Gives each heir the ring, and passes it on. `from` is how many of them have had it already.
pub fn play(tab: BrowserTab, family: Family, works: [Work], from: Size = 0) {
  for chapter in Chronicle(family, works).chapters[from..] {
    give(tab, chapter)
    tab.click(pass_it_on)
  }
}

// Takes the ring back from Ada, and gives it to her again with the word at this position sawn out.
pub fn recut_for_ada(tab: BrowserTab, position: Size) {
  for step in ["Take it back from Ada", "Clear"] { tab.click(step) }
  play(tab, ashdowns, [:cut(position, 1)])
}

// This and the next take the surname in the plural, as in "Quills".
pub fn serve(tab: BrowserTab, family: Str) {
  for step in ["Families", "Serve the {family}"] { tab.click(step) }
}

pub fn begin_again(tab: BrowserTab, family: Str) {
  for step in ["Families", "Begin the {family} again", yes] { tab.click(step) }
}

// Forgets the family whose row has this heading, and leaves "Families" open.
pub fn forget(tab: BrowserTab, title: Str) {
  for step in ["Families", button_for(title, "Forget them"), yes] { tab.click(step) }
}

fn button_for(title: Str, label: Str) -> Text {
  css("button[aria-description='{title}']", text: label)
}

// The number in an inline style, such as the 50 in "width: 50%".
pub fn styled(tab: BrowserTab, selector: Str, property: Str) -> F64 {
  style = tab.attribute(css(selector), "style") else panic("it has no style")
  value = style.cut_text("{property}:").1 else panic("it doesn't set that")
  value.cut(';').0.replace("deg", "").replace("%", "").trim().to_float()
    else panic("it isn't a number")
}

// An icon has no name on the page, so it's known by how its outline begins. If a new release of the
// icons redraws one, look at a picture of the bench before you change its line here.
const outlines: List<(Text, Text)> = [
  ("tick", "M20 6 9 17"), ("cross", "M18 6 6 18"),
  ("heart", "M2 9.5a"), ("coins", "M13.744 17.736a"), ("house", "M15 21v-8a"),
]

// What the icons in the selected element are pictures of, in the order of the list above.
pub fn icons_in(tab: BrowserTab, selector: Str) -> List<Text> {
  outlines.flat_map(((name, outline)) => {
    List.filled(tab.count(css("{selector} svg path[d^='{outline}']")), name)
  })
}

pub fn tab_to(tab: BrowserTab, target: Str) {
  for _ in 0..60 {
    if tab.is_focused(target) { return }
    tab.press("tab")
  }

  panic("Tab doesn't reach it")
}

// Where one of the four is listed.
pub fn place_of(family: Family) -> Size { the_four.find(family) else panic("it isn't one of them") }

// Opens the form, and fills in the surname, the bride, the groom, the town and the motto.
pub fn fill_form(tab: BrowserTab, names: [Str], motto: Str) {
  for step in ["Families", "Found a family"] { tab.click(step) }
  for i, label in ["Surname", "Bride", "Groom", "Town"] { tab.type(label, names[i]) }
  for word in motto.words() { punch_in_form(tab, word) }
}

pub fn punch_in_form(tab: BrowserTab, word: Str) {
  tab.click(css(".founding [aria-label='Engrave {word}']"))
}

// Founds a family, and gives it as it was saved.
pub fn found(tab: BrowserTab, names: [Str], motto: Str) -> Founding {
  fill_form(tab, names, motto)
  tab.click("Found them")
  saved = tab.stored(:local, "founded") else panic("nothing was saved")
  ledger = json.try_decode<Ledger>(saved) else panic("it can't be read")
  ledger.founding_of(ledger.at_bench()) else panic("they aren't at the bench")
}

pub fn found_joneses(tab: BrowserTab) -> Founding {
  found(tab, [" Jones ", "Mair", "Owen", "Tenby"], "love never fades seek home before gold")
}

// Opens the form that corrects the family whose row has this heading.
pub fn open_correction(tab: BrowserTab, title: Str) {
  for step in ["Families", button_for(title, "Correct their names")] { tab.click(step) }
}

// Types each name in the field that has that label, saves them, and goes back to the bench.
pub fn correct(tab: BrowserTab, title: Str, changes: [(Str, Str)]) {
  open_correction(tab, title)
  for (label, name) in changes { tab.type(label, name) }
  for step in ["Save the names", "Close"] { tab.click(step) }
}

// The headings under "Families".
pub fn families_listed(tab: BrowserTab) -> List<Text> {
  tab.click("Families")
  headings = tab.texts(css("dialog h3"))
  tab.click("Close")
  headings
}

// Copies the link of the one founded family, and gives its path and fragment.
pub fn copy_link(tab: BrowserTab) -> Text {
  for step in ["Families", "Copy their link", "Close"] { tab.click(step) }
  address = tab.copied() else panic("nothing was copied")
  below_scheme = address.cut_text("://").1 else panic("it isn't a whole address")
  "/" + (below_scheme.cut('/').1 else panic("it has no path"))
}

pub fn all_saved(tab: BrowserTab) -> List<Text?> {
  ["ledger", "founded"].map(key => tab.stored(:local, key))
}

// Gives `tab` what another browser has saved, as if one of its own tabs had. A tab that's asleep
// doesn't hear of it.
pub fn copy_saved(from: BrowserTab, tab: BrowserTab, is_heard: Bool = true) {
  for key in ["ledger", "founded"] {
    if from.stored(:local, key) is some(text) { tab.store(:local, key, text, is_heard: is_heard) }
  }
}

// A killed browser comes back with its storage as it was a while before, but with all its files.
pub fn lose_saves_since(tab: BrowserTab, on_disk: [Text?]) {
  for i, key in ["ledger", "founded"] { tab.store(:local, key, on_disk[i], is_heard: false) }
}

pub fn crash(tab: BrowserTab, on_disk: [Text?]) {
  lose_saves_since(tab, on_disk)
  tab.reload()
}

// Every family and how far it has got, and the book and the bench of the one that's being served.
pub fn all_shown(tab: BrowserTab) -> List<Text> {
  tab.click("Families")
  rows = tab.texts(css("#families li"))
  tab.click("Close")
  rows + tab.texts(css(".book, .bench"))
}

pub fn lives_in(tab: BrowserTab) -> Int { tab.count(css(".book .chapter")) }
