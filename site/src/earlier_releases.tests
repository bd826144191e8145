// Saving beside a tab of an earlier release, which earlier_tab.tests plays.
import random
import test_tabs { BrowserTab, css, open_tab }
import ./charter { Founding }
import ./earlier_tab { expect_earlier_tabs_can_save, in_earlier_tab }
import ./families { Family, ashdowns }
import ./ring { Work }
import ./samples { charter_for }
import ./solutions { solution }
import ./steps {
  all_saved, all_shown, begin_again, correct, crash, families_listed, found, found_joneses, give_it,
  lives_in, lose_saves_since, pass_it_on, play, recut_for_ada, serve, take_it_back, text_of, yes,
}
import ./words { Word }

with test_tabs

test "a tab from before there were founded families can still read the ledger, and loses none" {
  tab = open_tab("/")
  play(tab, ashdowns, [:cut(2, 1)])
  before = tab.stored(:local, "ledger")
  founding = found_joneses(tab)
  play(tab, founding.family, founding.solution[..2])
  expect tab.stored(:local, "ledger") == before

  // This is what that tab would save.
  tab.store(:local, "ledger", `{"family":"quill","works":{"ashdown":[{"cut":[2,1]}]},"drafts":[]}`)
  tab.reload()
  expect text_of(tab, "#book-title") == "The Chronicle of the Joneses"
  expect tab.count(css(".book .chapter")) == 2
}

test "whatever this release saves, a tab of an earlier one can save over it" {
  set_time_limit(120s)
  tab = open_tab("/")
  for is_founded in [false, true] {
    if is_founded { _ = found_joneses(tab) }
    for step in [
      "Hint", give_it, pass_it_on, "Hint", "Clear",
      take_it_back, give_it, "Families",
      css("[aria-label^=Begin]"), yes,
    ] {
      tab.click(step)
      expect_earlier_tabs_can_save(tab)
    }
  }

  correct(tab, "The Joneses of Tenby", [("Town", "Ely")])
  expect_earlier_tabs_can_save(tab)
  for step in ["Families", "Forget them", yes, "Serve the Quills"] {
    tab.click(step)
    expect_earlier_tabs_can_save(tab)
  }
}

const cuts: List<Work> = [:cut(0, 1), :cut(1, 1), :cut(2, 1)]

fn engraving(tab: BrowserTab) -> Text { text_of(tab, ".new-gold button") }

test "a tab of an earlier release changes only the draft that it works on" {
  tab = open_tab("/")
  play(tab, ashdowns, [cuts[0]])
  tab.click("Engrave go")
  recut_for_ada(tab, 1)
  in_earlier_tab(tab, "ledger", old_tab => old_tab.draft(:engrave(0, [:wait])))
  expect engraving(tab) == "wait"
  recut_for_ada(tab, 0)
  expect engraving(tab) == "go"
}

test "whichever release works on Jasper, he has his draft for each cut until either begins again" {
  set_time_limit(120s)
  var rng = random.new(each(1, 2, 3)), cut = 0
  tab = open_tab("/")
  play(tab, ashdowns, [cuts[cut]])

  // Of the drafts that an earlier release makes in a row, it keeps only the last.
  var saved_here = List.filled(3, Text("")), shown = List.filled(3, Text(""))
  for _ in 0..40 {
    word = [Word.go, :wait, :stay][rng.below(3)]
    is_earlier = rng.chance(0.5)
    match rng.below(7) {
      0..=2 => if is_earlier {
        in_earlier_tab(tab, "ledger", old_tab => old_tab.draft(:engrave(0, [word])))
        shown = saved_here
        shown[cut] = word.text
      } else {
        if not tab.is_disabled("Clear") { tab.click("Clear") }
        tab.click("Engrave {word.text}")
        shown[cut] = word.text
      }
      3..=5 => {
        cut = rng.below(3)
        if is_earlier {
          in_earlier_tab(tab, "ledger", old_tab => old_tab.take_back())
          in_earlier_tab(tab, "ledger", old_tab => old_tab.give(cuts[cut]))
        } else {
          recut_for_ada(tab, cut)
        }
      }
      else => {
        if is_earlier {
          in_earlier_tab(tab, "ledger", old_tab => old_tab.begin_again())
          in_earlier_tab(tab, "ledger", old_tab => old_tab.give(cuts[cut]))
        } else {
          begin_again(tab, "Ashdowns")
          play(tab, ashdowns, [cuts[cut]])
        }

        (saved_here, shown) = (List.filled(3, Text("")), List.filled(3, Text("")))
      }
    }

    if not is_earlier { saved_here = shown }
    expect engraving(tab) == shown[cut]
  }
}

const lives: List<Work> = solution(ashdowns)

const other_way = Work.engrave(0, [:go])

test "a crash doesn't bring back an earlier release's saves over this one's" {
  set_time_limit(120s)
  tab = open_tab("/")
  var history = [all_saved(tab)].list()
  for served in 0..4 {
    if served == 1 {
      play(tab, ashdowns, lives[..2], from: 1)
    } else {
      in_earlier_tab(tab, "ledger", old_tab => old_tab.give(lives[served]))
    }

    history.push(all_saved(tab))
  }

  for step in each(
    [Text("Hint")].list(),
    ["Take it back from Walter", "Take it back from Lettie", "Clear"],
    ["Families", "Begin the Ashdowns again", yes],
  ) {
    tab.click(step)
  }

  before = all_shown(tab)
  crash(tab, history[each(0..5)])
  expect all_shown(tab) == before
}

test "recovery doesn't undo what an earlier release has saved since the backup" {
  tab = open_tab("/")
  play(tab, ashdowns, lives[..2])
  is_begun_again = each(true, false)
  in_earlier_tab(tab, "ledger", old_tab => {
    if is_begun_again { old_tab.begin_again() } else { old_tab.give(lives[2]) }
  })

  tab.reload()
  expect lives_in(tab) == if is_begun_again { 0 } else { 3 }
}

test "what an earlier release does after a crash is kept, beside what's recovered" {
  set_time_limit(120s)
  (jaspers, lives_after) = each((lives[1], 3), (other_way, 2))
  tab = open_tab("/")
  play(tab, ashdowns, lives[..1])
  on_disk = all_saved(tab)
  play(tab, ashdowns, lives[..3], from: 1)
  _ = found(tab, ["Fox", "Ann", "Bob", "Ely"], "go")
  tab.click("Hint")
  foxes = text_of(tab, ".bench")

  lose_saves_since(tab, on_disk)
  joneses = charter_for("go").founding
  in_earlier_tab(tab, "ledger", old_tab => old_tab.give(jaspers), is_heard: false)
  in_earlier_tab(tab, "founded", old_tab => {
    (old_tab.founded, old_tab.family) = ([joneses], :founded(0))
    old_tab.give(joneses.solution[0])
  }, is_heard: false)

  tab.reload()
  expect text_of(tab, "#book-title") == "The Chronicle of the Joneses" and lives_in(tab) == 1
  serve(tab, "Foxes")
  expect text_of(tab, ".bench") == foxes
  serve(tab, "Ashdowns")
  expect lives_in(tab) == lives_after
}

test "an earlier release's lives after a crash are kept, even if it was this one's first visit" {
  tab = open_tab("/")
  in_earlier_tab(tab, "ledger", old_tab => old_tab.give(lives[0]))
  on_disk = all_saved(tab)
  play(tab, ashdowns, lives[..2], from: 1)
  lose_saves_since(tab, on_disk)
  for work in lives[1..3] {
    in_earlier_tab(tab, "ledger", old_tab => old_tab.give(work), is_heard: false)
  }

  tab.reload()
  expect lives_in(tab) == 3
}

test "a busy tab of an earlier release undoes nothing, and what it saves is kept too" {
  set_time_limit(120s)
  tab = open_tab("/")
  joneses = found(tab, ["Jones", "Mair", "Owen", "Tenby"], "go")
  last_heard = all_saved(tab)
  play(tab, joneses.family, joneses.solution[..1])
  _ = found(tab, ["Fox", "Ann", "Bob", "Ely"], "go")

  lose_saves_since(tab, last_heard)
  change = each("hint", "correct", "forget")
  in_earlier_tab(tab, "founded", old_tab => match change {
    "hint" => old_tab.draft(:engrave(0, [:wait]))
    "correct" => old_tab.founded[0] = Founding {
      ..joneses,
      family: Family { ..joneses.family, town: "Rhyl" },
    }
    else => (old_tab.founded[0], old_tab.family) = (none, :ashdown)
  })

  town = if change == "correct" { "Rhyl" } else { "Tenby" }
  expect families_listed(tab).last() == "The Foxes of Ely"
  expect families_listed(tab).has("The Joneses of {town}") == (change != "forget")
  if change == "forget" { return }
  serve(tab, "Joneses")
  expect lives_in(tab) == 1
}
