// Deals a new family's heirs. It plays a game at random, and makes whatever each heir did their
// best course, so the game that it played is the family's solution.
import random { Rng }
import ./charter { Charter, Founding, can_follow }
import ./families { Family, Heir }
import ./reading { Temperament }
import ./ring { Girth, Ring, Work }
import ./wedding { Wedding }
import ./words { Course, Word }

// Names of each generation's day. None comes twice.
const names: List<List<Text>> = [
  ["Amelia", "Charity", "Dorcas", "Eliza", "Georgiana", "Harriet", "Lydia", "Phoebe", "Selina"],
  ["Alfred", "Barnaby", "Ebenezer", "Frederick", "Horace", "Isaac", "Josiah", "Reuben", "Septimus"],
  ["Beatrice", "Clara", "Edith", "Florence", "Gertrude", "Ida", "Maud", "Nellie", "Violet"],
  ["Bertie", "Clifford", "Ernest", "Harold", "Ivor", "Leonard", "Percy", "Sidney", "Wilfred"],
  ["Audrey", "Brenda", "Doreen", "Gillian", "Hazel", "Iris", "Marjorie", "Pamela", "Sheila"],
  ["Adrian", "Craig", "Damian", "Gavin", "Jason", "Kieran", "Marcus", "Neil", "Simon"],
]

pub fn deal(wedding: Wedding, seed: u64) -> Charter {
  require wedding.is_in_order()
  claim {
    family = result.founding.family
    (family.surname, family.town) == (wedding.names.trimmed(:surname), wedding.names.trimmed(:town))
      and (family.bride, family.groom)
        == (wedding.names.trimmed(:bride), wedding.names.trimmed(:groom))
      and family.motto == wedding.motto
  }

  var rng = random.new(seed)
  loop {
    founding = try_dealing(wedding, edit rng) else continue
    return Charter.granted(founding) else panic("the deal breaks a rule")
  }
}

// Gives none at a dead end, as when the saw is due and just one word is left.
fn try_dealing(wedding: Wedding, edit rng: Rng) -> Founding? {
  var ring = wedding.ring(), heirs = List<Heir>(), solution = List<Work>()
  for girth in random_girths(wedding.girth(), edit rng) {
    turn = try next_turn(ring, girth, heirs, edit rng)
    heirs.push(turn.heir)
    solution.push(turn.work)
    ring = turn.ring
  }

  Founding { family: Family(wedding.names, wedding.girth(), wedding.motto, heirs), solution }
}

// Three steps down and three up, in any order that stays within the sizes that a ring can have.
fn random_girths(first: Girth, edit rng: Rng) -> List<Girth> {
  loop {
    var girths = List<Girth>(), girth: Int = first
    for direction in rng.sample([-1, -1, -1, 1, 1, 1], 6) {
      girth += direction * rng.between(6, 13)
      girths.push(Girth.of(girth) else break)
    }

    if girths.size == 6 { return girths }
  }
}

data Turn { heir: Heir, work: Work, ring: Ring }

// Looks for work, and an heir whom it would lead to do something against their nature.
fn next_turn(before: Ring, girth: Girth, elders: [Heir], edit rng: Rng) -> Turn? {
  generation = elders.size + 1
  name = names[elders.size][rng.below(names[elders.size].size)]
  var temperaments = Temperament.all.filter(it => elders.all(elder => elder.temperament != it))
  rng.shuffle(edit temperaments)

  for work in random_works(before, girth, edit rng) {
    ring = before.resized(girth, work, generation) catch _ { continue }
    for temperament in temperaments {
      heir = Heir { generation, name, temperament, girth, best: courses_taken(temperament, ring) }
      if can_follow(heir, elders) { return Turn { heir, work, ring } }
    }
  }

  none
}

fn courses_taken(temperament: Temperament, ring: Ring) -> [Course; 3] {
  reading = temperament.read(ring.inscription.map(it => it.word))
  [
    temperament.decide(reading, :love).course,
    temperament.decide(reading, :money).course,
    temperament.decide(reading, :home).course,
  ]
}

// Short cuts come first, so that later heirs have words to read. The longest are tried too, since a
// ring such as "love not love love not love" says whatever its reader likes until little is left.
fn random_works(ring: Ring, girth: Girth, edit rng: Rng) -> List<Work> {
  size = ring.inscription.size
  if girth > ring.girth {
    return List.filled_by(40, _ => {
      Work.engrave(rng.below(size), random_words(girth - ring.girth, edit rng))
    })
  }

  places = List.filled_by(size, place => place)
  var cuts = List<Work>()
  for count in 1..size {
    for from in rng.sample(places, 4) { cuts.push(:cut(from, count)) }
  }

  cuts
}

fn random_words(gold: Int, edit rng: Rng) -> List<Word> {
  var words = List<Word>(), room = gold
  while rng.choice(Word.all.filter(word => word.width() <= room)) is some(word) {
    words.push(word)
    room -= word.width()
  }

  words
}
