import ./phrasebook { sayings }
import ./plain_game { rules_broken }
import ./samples { random_motto, wedding_with }
import ./wedding { Motto }
import ./words { words_of }

test "a family that's dealt keeps every rule, by the plain game's account" (seed: u64) {
  wedding = Wedding { ..wedding_with(""), motto: random_motto(seed) }
  founding = deal(wedding, seed).founding
  expect founding.family.motto == wedding.motto and founding.family.surname == "Jones"
  expect rules_broken(founding.family, founding.solution) == []
}

test "the first heir's size is any that the wedding ring allows" {
  (motto, girth, smallest, largest) = each(
    ("love never fades seek home before gold", 39, 45, 52),
    ("never leave home and family keep gold trust love wander", 56, 43, 50),
    ("go", 34, 40, 47),
  )

  families = List.filled_by(150, seed => deal(wedding_with(motto), u64(seed)).founding.family)
  expect families.all(family => family.girth == girth)
  sizes = families.map(family => family.heirs[0].girth)
  expect sizes.min() == smallest and sizes.max() == largest
  expect Set.of(families).size == 150
}

fn tries_for(motto: Motto, seed: Int) -> Int {
  var rng = random.new(seed), tries = 1
  while tries < 100 and try_dealing(Wedding { ..wedding_with(""), motto }, edit rng) is none {
    tries += 1
  }

  tries
}

// A motto that says just one thing leaves the least to work with, above all if it needs the saw.
test "any clause is soon dealt for, by itself or over and over until the band is full" {
  set_time_limit(120s)
  part = each(0..5)
  for i, saying in sayings {
    if i % 5 != part { continue }
    clause = words_of(saying.words())
    var full = copy clause
    while (full + clause).sum(word => word.width()) <= 56 { full.extend(clause) }
    expect tries_for(clause, i) <= 30 and tries_for(full, i) <= 30
  }
}

test "any motto is soon dealt for" (seed: u32) { expect tries_for(random_motto(seed), seed) <= 30 }

expect Set.of(names.flat_map(it => it)).size == names.sum(it => it.size)
