// Saved text that this release can't read, and saved work that it refuses.
import test_tabs { BrowserTab, css, open_blank_tab, open_tab, role, wait }
import ./families { ashdowns }
import ./steps { crash, found_joneses, lives_in, play, serve, text_of }

with test_tabs

const unreadable_ledger = `{"works":{"ashdown":[{"cut":[2,1]},{"engrave":[0,["banana"]]}]}}`

const unreadable_notice =
  "Your saved work couldn’t be read, and hasn’t been erased. You can play on."

fn open_with(ledger: Str) -> BrowserTab {
  tab = open_blank_tab()
  tab.store(:local, "ledger", ledger)
  tab.visit("/")
  tab
}

fn notices(tab: BrowserTab) -> List<Text> { tab.texts(role(:alert)) }

test "saved work that can't be read gets a notice, and is set aside at the next save" {
  tab = open_with(unreadable_ledger)
  expect text_of(tab, ".bench .heir h2") == "Ada the Timid"
  expect notices(tab) == [unreadable_notice]
  tab.reload()
  expect notices(tab) == [unreadable_notice]

  tab.click("Cut never, word 3")
  expect notices(tab) == []
  expect tab.stored(:local, "ledger.unread") == unreadable_ledger
}

test "whatever can't be read, every tab says so until something is saved, and the text is kept" {
  set_time_limit(120s)
  text = each("", "null", `{"works":{"ashdown":[{"cut":[2,`, `{"family":"smith"}`, `{"drafts":[3]}`)
  (tab, other) = (open_with(text), open_tab("/"))

  // None of this saves anything.
  for step in ["How it works", "Close", "Families", "Serve the Ashdowns", "Turn the ring left"] {
    tab.click(step)
  }

  wait(1m)
  expect notices(tab) == [unreadable_notice] and notices(other) == [unreadable_notice]
  expect tab.stored(:local, "ledger") == text

  for step in each(["Cut gold, word 7"][..], ["Hint"][..], ["Families", "Serve the Quills"][..]) {
    tab.click(step)
  }

  expect notices(tab) == [] and notices(other) == []
  tab.reload()
  expect notices(tab) == [] and tab.stored(:local, "ledger.unread") == text
}

test "a ledger that becomes unreadable while the page is open gets the notice too" {
  tab = open_tab("/")
  play(tab, ashdowns, [:cut(2, 1)])
  tab.store(:local, "ledger", unreadable_ledger)
  expect notices(tab) == [unreadable_notice]
}

test "a save that fails leaves the unread text where it was, and the notice with it" {
  tab = open_with(unreadable_ledger)
  tab.set_storage_full(true)
  tab.click("Cut never, word 3")
  expect tab.stored(:local, "ledger") == unreadable_ledger
  expect notices(tab).has(unreadable_notice) and not tab.is_disabled("Give it to Ada")
}

test "founded families that can't be read get the notice, and take none of the four's work with them" {
  tab = open_tab("/")
  play(tab, ashdowns, [:cut(2, 1)])
  tab.store(:local, "founded", `{"founded":[3]}`)
  expect notices(tab) == [unreadable_notice] and tab.count(css(".book .chapter")) == 1
  _ = found_joneses(tab)
  expect notices(tab) == [] and tab.stored(:local, "founded.unread") == `{"founded":[3]}`
}

test "work that's done after a ledger couldn't be read outlasts a crash, and the text is kept" {
  tab = open_tab("/")
  tab.store(:local, "ledger", "banana")
  play(tab, ashdowns, [:cut(2, 1)])
  tab.store(:local, "ledger.unread", none)
  crash(tab, [some("banana"), none])
  expect lives_in(tab) == 1 and tab.stored(:local, "ledger.unread") == "banana"

  // This text is new, so it may hold newer work.
  crash(tab, [some("cherry"), none])
  expect tab.count(css(".alert")) == 1 and tab.stored(:local, "ledger") == "cherry"
}

test "a first visit has no notice, and nor has a ledger that can be read, even if its work is refused" {
  expect notices(open_tab("/")) == []
  text = each("\{}", `{"works":{"quill":[{"cut":[4,2]}]}}`, `{"works":{"ashdown":[{"cut":[9,9]}]}}`)
  expect notices(open_with(text)) == []
}

// Another version of the page may have saved it, and may be back.
test "looking at a family doesn't erase saved work that this version refuses" {
  tab = open_tab("/")
  works = `"quill":[{"cut":[4,2]},{"engrave":[5,["solitude","solitude"]]}]`
  tab.store(:local, "ledger", `{"works":{` + works + "}}")
  serve(tab, "Quills")
  expect tab.stored(:local, "ledger") is some(saved) and saved.contains(works)
}
