// Denying two things at once, as the player meets it on the bench and in the book.
import test_tabs { BrowserTab, css, open_tab }
import ./chronicle { Chronicle }
import ./families { Family, ashdowns, marrables, quills }
import ./ring { Work }
import ./steps { do_work, engraved_words, play, serve, text_of }

with test_tabs

// Passes the ring on after each of the earlier works, and leaves `work` on the bench.
fn bench_with(family: Family, earlier: [Work], work: Work) -> BrowserTab {
  tab = open_tab("/")
  serve(tab, "{family.surname}s")
  play(tab, family, earlier)
  do_work(tab, Chronicle(family, earlier).ring().inscription.map(it => it.word), work)
  tab
}

test "“never leave home and family” keeps Jasper at home" {
  tab = bench_with(ashdowns, [:cut(0, 1)], :engrave(4, [:and_, :family]))
  expect text_of(tab, ".readings .chosen i") == "Keep gold; love; never leave home and family."
  expect tab.is_visible("4 ways to read it")
  expect tab.texts(css(".forecast")) == [
    "Would marry: “love”",
    "Would save: “keep gold”",
    "Would stay home: “never leave home and family”",
  ]

  tab.click("Give it to Jasper")
  expect text_of(tab, ".telling .verdict") == "well / well / well"
  expect text_of(tab, ".telling .resizing")
    .ends_with(" Though he is lavish, every reading tells him to save. He starts at “keep”.")
}

test "work that was saved before the grammar could deny two things is read by today's" {
  tab = open_tab("/")
  works = `"works":{"ashdown":[{"cut":[0,1]},{"engrave":[4,["and_","family"]]}]}`
  draft = `{"family":"ashdown","after":[{"cut":[0,1]},{"engrave":[4,["and_","family"]]}],`
    + `"work":{"cut":[2,1]}}`
  tab.store(:local, "ledger", `{"family":"ashdown",` + works + `,"drafts":[` + draft + "]}")
  tab.reload()
  expect tab.texts(css(".book blockquote"))
    == ["Never leave home; keep gold; love.", "Keep gold; love; never leave home and family."]
  expect tab.count(css(".entry:last-child .passage.well")) == 3
  expect text_of(tab, ".entry:last-child .resizing")
    .ends_with(" Though he is lavish, every reading tells him to save. He starts at “keep”.")
  expect engraved_words(tab) == "keep gold love never leave home and family"
  expect text_of(tab, ".sawn").replace(" ", "") == "LOVE"
}

test "“fear not love and gold” is one clause, and gives Fintan some advice" {
  tab = bench_with(quills, [:cut(4, 2)], :engrave(5, [:and_, :gold]))
  expect text_of(tab, ".readings .chosen i") == "Travel; spend gold; fear not love and gold."
  expect tab.is_visible("3 ways to read it")
  expect tab.texts(css(".forecast")) == [
    "Would marry: “fear not love and gold”",
    "Would spend: “spend gold”",
    "Would leave home: “travel”",
  ]

  tab.click("Give it to Fintan")
  expect text_of(tab, ".telling .resizing").ends_with(" Being restless, he starts at “travel”.")
}

test "a denial takes a second thing that could have stood alone" {
  tab = bench_with(marrables, [], :engrave(0, [:and_, :love]))
  expect tab.texts(css(".readings i")) == [
    "Keep family and love; never follow luck and love.",
    "Never follow luck and love; keep family and love.",
    "Follow luck and love; keep family, and love never.",
  ]
  expect text_of(tab, ".readings .chosen i") == "Follow luck and love; keep family, and love never."
}

test "a denial leaves a second thing that its verb can't take" {
  tab = bench_with(quills, [:cut(3, 2)], :engrave(3, [:and_, :love]))
  tab.click("Give it to Fintan")
  expect text_of(tab, ".telling blockquote") == "Fear not love; never spend gold, and love."
  expect text_of(tab, ".telling .resizing").ends_with(" Being restless, he starts at “fear”.")
}
