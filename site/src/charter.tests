import ./dealer { deal }
import ./plain_game { courses_after, rules_broken }
import ./ring { Girth }
import ./samples { wedding_with }

fn dealt(seed: Int) -> Founding {
  deal(wedding_with("love never fades seek home before gold"), u64(seed)).founding
}

// Makes each heir's best courses whatever the solution now leads them to.
fn with_bests_mended(take founding: Founding) -> Founding {
  for i, courses in courses_after(founding.family, founding.solution) {
    founding.family.heirs[i].best = courses
  }

  founding
}

// Foundings that are one change away from this one. Some keep the rules, and most don't.
fn neighbours(founding: Founding) -> List<Founding> {
  heirs = founding.family.heirs
  var found = List<Founding>()
  for i in 0..6 {
    j = (i + 2) % 6
    var twins = copy founding
    var alike = copy founding
    var swapped = copy founding
    var hopeless = copy founding
    twins.family.heirs[i].name = heirs[j].name
    alike.family.heirs[i].temperament = heirs[j].temperament
    swapped.family.heirs[i].temperament = heirs[j].temperament
    swapped.family.heirs[j].temperament = heirs[i].temperament
    hopeless.family.heirs[i].best[i % 3] = heirs[i].best[i % 3].opposite()
    found.extend([twins, with_bests_mended(alike), with_bests_mended(swapped), hopeless])
  }

  for (step, work) in [
    (6, Work.engrave(0, [:wait])),
    (6, :engrave(0, [:wander])),
    (-6, :cut(0, 2)),
  ] {
    var resized = copy founding
    resized.family.heirs[5].girth = Girth.of(heirs[4].girth + step) else continue
    resized.solution[5] = work
    found.push(with_bests_mended(resized))
  }

  var smaller = copy founding
  smaller.family.motto.truncate(5)
  smaller.family.motto.extend([:not_, :gold])
  found + [with_bests_mended(smaller)]
}

test "a charter is granted just when no rule is broken, and any one rule is enough to refuse it" {
  set_time_limit(120s)
  var sole_reasons = Set<Text>(), granted = 0
  for seed in 0..25 {
    for founding in neighbours(dealt(seed)) {
      broken = rules_broken(founding.family, founding.solution)
      expect (broken, Charter.granted(founding) is not none) == (broken, broken.is_empty())
      if broken is [reason] { sole_reasons.add(reason) }
      if broken.is_empty() { granted += 1 }
    }
  }

  expect granted > 0
  expect sole_reasons.keys().sorted() == [
    "18 of 18", "against nature", "fit", "names", "saws", "temperaments", "two in a row",
    "wedding ring",
  ]
}

test "a charter is refused for a name that the form wouldn't give" {
  name = each(Text(""), " Jones", "x".repeat(31))
  var founding = dealt(1)
  match each(0..5) {
    0 => founding.family.surname = name
    1 => founding.family.bride = name
    2 => founding.family.groom = name
    3 => founding.family.town = name
    else => founding.family.heirs[5].name = name
  }

  expect Charter.granted(founding) is none
}

test "a charter is refused for a solution with too little work or too much" {
  founding = dealt(1)
  solution = each(founding.solution[..5].list(), founding.solution + [Work.cut(0, 1)])
  expect Charter.granted(Founding { ..founding, solution }) is none
}

test "a charter is refused for a motto that's only a sentence from some later word" {
  var founding = deal(wedding_with("keep gold"), 1).founding
  :engrave(joint, words) = founding.solution[0] else panic("34 mm can't be taken in")
  (founding.family.motto, founding.solution[0]) = ([:gold, :keep], :engrave(1 - joint, words))
  expect rules_broken(founding.family, founding.solution) == []
  expect Charter.granted(founding) is none
}
