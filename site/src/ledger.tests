// Only the work is saved, so a change to a size, a temperament, a word or the grammar would
// silently rewrite or shorten people's chronicles. The owner accepts that a new form may rewrite a
// life, but none may be lost. If this fails, think of those people before you change the test.
import json
import random
import ./dealer { deal }
import ./families { the_four }
import ./link { charter_in, fragment_for }
import ./samples { charter_for, jones_names }
import ./solutions { solution }
import ./story { advice_to }
import ./wedding { Wedding }

const finished_ledger = `{"family":"quill","works":{`
  + `"ashdown":[{"cut":[2,1]},{"engrave":[1,["not_","wait","go"]]},{"cut":[3,2]},`
  + `{"engrave":[6,["family","shun"]]},{"cut":[2,2]},{"engrave":[0,["love","heals"]]}],`
  + `"marrable":[{"engrave":[2,["wander"]]},{"cut":[2,1]},{"cut":[4,1]},`
  + `{"engrave":[0,["never_"]]},{"engrave":[2,["solitude"]]},{"cut":[2,2]}],`
  + `"quill":[{"cut":[4,2]},{"engrave":[5,["and_","never_"]]},{"cut":[4,1]},`
  + `{"cut":[3,1]},{"engrave":[3,["gold","go"]]},{"engrave":[0,["spend","wait"]]}],`
  + `"penhallow":[{"engrave":[4,["gold","shun"]]},{"cut":[4,1]},{"engrave":[0,["but","romance"]]},`
  + `{"cut":[2,2]},{"cut":[3,2]},{"engrave":[1,["lasts","luck"]]}]}}`

fn saved_lives(family: Family) -> List<Text> {
  match family.surname {
    "Ashdown" => [
      "Ada, timid, 36 mm: Leave home; keep gold; trust love.",
      "Jasper, lavish, 48 mm: Keep gold; trust love; leave not; wait; go home.",
      "Lettie, romantic, 40 mm: Wait; go home; keep gold; leave not.",
      "Walter, thrifty, 53 mm: Shun gold; leave not; wait; go home; keep family.",
      "Joan, aloof, 44 mm: Leave; go home; keep family; shun gold.",
      "Robin, restless, 56 mm: Leave; love heals; go home; keep family; shun gold.",
    ]
    "Marrable" => [
      "Kitty, restless, 52 mm: Wander, and love; never follow luck; keep family.",
      "Edmund, aloof, 42 mm: Wander, and love; follow luck; keep family.",
      "Flora, lavish, 35 mm: Follow luck; keep family and love.",
      "Cecil, timid, 46 mm: Keep family never, and love; follow luck.",
      "Maureen, thrifty, 56 mm: Follow luck; keep family never, and love solitude.",
      "Theo, romantic, 45 mm: Follow luck never, and love solitude.",
    ]
    "Quill" => [
      "Honora, aloof, 38 mm: Fear not love; travel; spend gold.",
      "Fintan, restless, 50 mm: Fear not love, and never travel; spend gold.",
      "Agnes, thrifty, 41 mm: Spend gold; fear love, and never travel.",
      "Lorcan, romantic, 34 mm: Fear love, and never spend gold.",
      "Nuala, timid, 45 mm: Go; love, and never spend gold; fear gold.",
      "Declan, lavish, 56 mm: Fear gold; go; spend; wait; love, and never spend gold.",
    ]
    "Penhallow" => [
      "Loveday, romantic, 49 mm: Love never lies; seek gold; shun home, not gold.",
      "Silas, thrifty, 40 mm: Seek gold; shun home, not gold; love lies.",
      "Tamsin, restless, 52 mm: Shun home, not gold; love, but romance lies; seek gold.",
      "Arthur, timid, 43 mm: Seek home, not gold; love, but romance lies.",
      "Morwenna, lavish, 35 mm: Seek home, not gold; romance lies.",
      "Jory, aloof, 47 mm: Romance lasts; luck lies; seek home, not gold.",
    ]
    else => panic("that isn't one of the four")
  }
}

test "a ledger that's already saved tells the same lives for all 24 heirs" {
  family = each(the_four)
  chronicle = json.decode<Ledger>(finished_ledger).chronicle_of(family)
  lives = chronicle.chapters.map(chapter => {
    heir = chapter.life.heir
    "{heir.name}, {heir.temperament.name}, {chapter.ring.girth} mm: {advice_to(chapter.life)}"
  })

  expect lives == saved_lives(family) and chronicle.blessings() == 18
}

const ledger_with_joneses =
  `{"family":{"founded":1},"works":{"1":[{"engrave":[3,["spend","never_"]]}]},`
    + `"drafts":[{"family":{"founded":1},"after":[{"engrave":[3,["spend","never_"]]}],"work":{"cut":[6,1]}}],`
    + `"founded":[null,{"family":{"surname":"Jones","bride":"Mair","groom":"Owen","home":"Tenby",`
    + `"girth":39,"motto":["love","never_","fades","seek","home","before","gold"],"heirs":[`
    + `{"generation":1,"name":"Eliza","temperament":"restless","girth":51,"best":["marry","spend","stay"]},`
    + `{"generation":2,"name":"Horace","temperament":"thrifty","girth":38,"best":["refuse","spend","stay"]},`
    + `{"generation":3,"name":"Maud","temperament":"aloof","girth":46,"best":["marry","save","stay"]},`
    + `{"generation":4,"name":"Wilfred","temperament":"timid","girth":53,"best":["marry","spend","stay"]},`
    + `{"generation":5,"name":"Doreen","temperament":"romantic","girth":46,"best":["marry","save","stay"]},`
    + `{"generation":6,"name":"Damian","temperament":"lavish","girth":38,"best":["marry","save","leave"]}]},`
    + `"solution":[{"engrave":[3,["spend","never_"]]},{"cut":[6,3]},{"engrave":[5,["save","go"]]},`
    + `{"engrave":[1,["travel"]]},{"cut":[2,2]},{"cut":[3,1]}]}]}`

test "a founded family that's already saved opens with its work, and can still go wholly well" {
  ledger = json.decode<Ledger>(ledger_with_joneses)
  chronicle = ledger.chronicle_of(ledger.at_bench())
  expect ledger.families().map(family => family.surname)[4..] == ["Jones"]
  expect chronicle.blessings() == 3 and chronicle.next_heir()?.name == "Horace"
  expect ledger.draft_for(chronicle) == :cut(6, 1)
  expect ledger.founding_of(chronicle.family) is some(it) and Charter.granted(it) is not none
}

test "a saved family that the page couldn't play makes the ledger unreadable" {
  (was, now) = each(
    (`{"family":{"founded":1},"works"`, `{"family":{"founded":0},"works"`),
    (`{"family":{"founded":1},"works"`, `{"family":{"founded":2},"works"`),
    (`"girth":39`, `"girth":38`),
    (`"girth":53`, `"girth":51`),
    (`"girth":51`, `"girth":52`),
    (`"generation":6`, `"generation":7`),
    (`"save","leave"`, `"leave","save"`),
  )

  expect json.try_decode<Ledger>(ledger_with_joneses.replace(was, now)) is none
}

test "a correction changes just the names in what's saved, and trims them" {
  var ledger = json.decode<Ledger>(ledger_with_joneses)
  expect ledger.correct(ledger.at_bench(), Names {
    surname: " Fox",
    bride: "Ann ",
    groom: "\u{a0}Bob",
    town: "Ely",
  })

  expect json.encode(ledger) == ledger_with_joneses.replace(
    `"surname":"Jones","bride":"Mair","groom":"Owen","home":"Tenby"`,
    `"surname":"Fox","bride":"Ann","groom":"Bob","home":"Ely"`,
  )
}

test "the four can't be corrected, and nobody can be given a name that founding would refuse" {
  var ledger = json.decode<Ledger>(ledger_with_joneses)
  name = each(Text(""), "   ", "x".repeat(31))
  for names in [
    Names { ..jones_names, surname: name },
    Names { ..jones_names, bride: name },
    Names { ..jones_names, groom: name },
    Names { ..jones_names, town: name },
  ] {
    expect not ledger.correct(ledger.at_bench(), names)
  }

  for family in the_four { expect not ledger.correct(family, jones_names) }
  expect json.encode(ledger) == ledger_with_joneses
}

test "whatever names are typed, the family has the same lives, and its link is let in" (
  names: Names,
) {
  var ledger = json.decode<Ledger>(ledger_with_joneses)
  before = ledger.chronicle_of(ledger.at_bench())
  expect ledger.correct(before.family, names) == Wedding { names, motto: [:go] }.is_in_order()
  after = ledger.chronicle_of(ledger.at_bench())
  expect after.chapters == before.chapters and ledger.draft_for(after) == :cut(6, 1)
  founding = ledger.founding_of(after.family) else panic("they've gone")
  expect charter_in(fragment_for(founding))?.founding == founding
}

// The Ashdowns, three families that differ only in their heirs, and the first under another name.
type Who = ashdown | first | second | third | renamed

type Step =
  | look(Who)
  | add(Who)
  | forget(Who)
  | correct(is_to_first: Bool)
  | serve
  | begin_again
  | give
  | take_back
  | draft

data Record { lives: Int = 0, drafts: Set<Int> = Set() }

const charters: List<Charter> = [1, 2, 3].map(seed => charter_for("go", u64(seed)))
  + [deal(Wedding { names: Names { ..jones_names, surname: "Fox" }, motto: [:go] }, 1)]

fn founding_for(who: Who) -> Founding {
  if who == :ashdown {
    return Founding { family: ashdowns, solution: solution(ashdowns) }
  }

  charters[Int(who) - 1].founding
}

// A tab acts on whatever it last looked at, however much the other has changed since.
test "whatever two tabs do, the ledger has the families and the work of a plain list" (
  steps: List<(Bool, Step)>,
) {
  var ledger = Ledger(), records = Map.of([Who.ashdown], who => (who, Record {}))
  var at_bench = Who.ashdown, views = [(Who.ashdown, 0), (Who.ashdown, 0)]
  for (is_other_tab, step) in steps {
    tab = if is_other_tab { 1 } else { 0 }
    (who, lives) = views[tab]
    Founding { family, solution: works } = founding_for(who)
    seen = Chronicle(family, works[..lives])
    is_current = records.get(who)?.lives == lives
    match step {
      :look(other) => if records.get(other) is some(it) { views[tab] = (other, it.lives) }
      :add(:ashdown) => {}
      :add(other) => {
        ledger.add(charters[Int(other) - 1])
        (at_bench, views[tab]) = (other, (other, records.get_or_insert(other, Record {}).lives))
      }
      :forget(other) => {
        is_renamed = not records.has(other)
          and other is :first | :renamed
          and (records.has(:first) or records.has(:renamed))
        expect ledger.forget(founding_for(other).family) == (other != :ashdown and not is_renamed)
        records.retain((it, _) => it != other or it == :ashdown)
        if at_bench == other { at_bench = :ashdown }
      }
      :correct(is_to_first) => {
        (from, to) = if is_to_first { (Who.renamed, Who.first) } else { (Who.first, Who.renamed) }
        is_possible = records.has(from) and not records.has(to)
        expect ledger.correct(founding_for(from).family, founding_for(to).family.names())
          == is_possible
        if is_possible {
          records = Map.of(records.keys(), it => (if it == from { to } else { it }, records[it]))
          if at_bench == from { at_bench = to }
          if who == from { views[tab].0 = to }
        }
      }
      :serve => expect ledger.serve(family) == records.has(who)
      :begin_again => {
        expect ledger.begin_again(family) == records.has(who)
        if records.has(who) { records[who] = Record {} }
      }
      :give => {
        expect ledger.give(seen, works.get(lives) else continue) == is_current
        if is_current { (records[who].lives, views[tab].1) = (lives + 1, lives + 1) }
      }
      :take_back => {
        if lives == 0 { continue }
        expect ledger.take_back(seen) == is_current
        if is_current { (records[who].lives, views[tab].1) = (lives - 1, lives - 1) }
        if is_current { records[who].drafts.add(lives - 1) }
      }
      :draft => {
        expect ledger.keep_draft(seen, works.get(lives) else continue) == is_current
        if is_current { records[who].drafts.add(lives) }
      }
    }

    if step is not (:look(_) | :add(_) | :forget(_) | :correct(_)) and records.has(who) {
      at_bench = who
    }

    ledger = json.decode<Ledger>(json.encode(ledger))
    expect_as_listed(ledger, records)
    expect ledger.at_bench() == founding_for(at_bench).family
  }
}

fn expect_as_listed(ledger: Ledger, records: Map<Who, Record>) {
  expect ledger.families() == the_four + records.keys()[1..].map(who => founding_for(who).family)

  // Nothing is left of a family that's been forgotten.
  expect ledger.works.values().sum(works => works.size) == records.values().sum(it => it.lives)
  expect ledger.drafts.size == records.values().sum(it => it.drafts.size)
  for who, record in records {
    Founding { family, solution: works } = founding_for(who)
    expect ledger.chronicle_of(family).works() == works[..record.lives]
    for lives in record.drafts {
      expect ledger.draft_after(family, works[..lives]) == works[lives]
    }
  }
}

// Each heir's drafts and the runs of work before them, with the one that was last changed first.
type PlainDrafts { of_heirs: List<List<(List<Work>, Work)>> = List.filled(6, []) }

fn PlainDrafts.after(self, run: [Work]) -> Work? {
  @of_heirs[run.size].first_where(it => it.0 == run)?.1
}

fn PlainDrafts.change(edit self, run: [Work], work: Work?) {
  edit drafts = @of_heirs[run.size]
  drafts.retain(it => it.0 != run)
  if work is some(it) { drafts.insert(0, (run.list(), it)) }
  drafts.truncate(50)
}

test "however a family is played, each heir has the 50 drafts that were last changed" {
  set_time_limit(120s)
  var rng = random.new(each(1, 2, 3)), ledger = Ledger(), plain = PlainDrafts {}
  var tried = Set<List<Work>>()
  for step in 0..2500 {
    seen = ledger.chronicle_of(ashdowns)
    run = seen.works()
    tried.add(run)
    words = seen.ring().inscription.size
    work = if run.size % 2 == 0 {
      Work.cut(rng.below(max(words, 1)), min(words, 2))
    } else {
      Work.engrave(rng.below(max(words, 1)), [if rng.chance(0.5) { :go } else { :wait }])
    }

    match rng.below(8) {
      0..=2 => {
        expect ledger.keep_draft(seen, work)
        if plain.after(run) != work { plain.change(run, work) }
      }
      3 => if rng.chance(0.2) {
        expect ledger.keep_draft(
          seen,
          if work is :cut(_, _) { :cut(0, 0) } else { :engrave(0, []) },
        )
        plain.change(run, none)
      }
      4 | 5 => if run.size < 3
          and seen.ring().refusal(ashdowns.heirs[run.size].girth, work) is none {
        expect ledger.give(seen, work)
      }
      else => if run.last() is some(last) {
        expect ledger.take_back(seen)
        plain.change(run[..run.size - 1], last)
      }
    }

    if step % 25 == 0 {
      for it in tried { expect ledger.draft_after(ashdowns, it) == plain.after(it) }
    }
  }

  expect plain.of_heirs.any(drafts => drafts.size == 50)
  expect ledger.begin_again(ashdowns) and ledger.drafts.is_empty()
}
