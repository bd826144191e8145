// Prose can't be proved, so each tale is checked against notes made by reading it. The notes say
// which ending is the happy one, and never which is `if_yes`.
import ./chronicle { Life }
import ./families { Heir }
import ./phrasebook { against, matter_of }
import ./reading { Temperament }
import ./ring { Ring }
import ./story { episode_in }
import ./words { Word }

// How an outcome may begin, if it tells of each course.
fn openings(course: Course) -> List<Text> {
  match course {
    :marry => ["marries"]
    :refuse => [
      "refuses", "declines", "turns him down", "says no", "never asks", "means to answer",
      "says that he needs space", "logs off",
    ]
    :spend => ["buys", "spends", "pays", "invests", "puts in all", "hands it all over", "sinks"]
    :save => [
      "keeps", "sits on his money", "leaves the money in the bank", "puts the money by",
      "leaves it all in the company pension", "hangs on to his money",
    ]
    :leave => ["goes", "takes the night coach", "sails", "moves there", "flies out"]
    :stay => ["stays"]
  }
}

// The generation and its best course, and words from the offer, the happy ending and the sad one.
const notes: List<(Int, Course, Text, Text, Text)> = [
  (1, :marry, "sweet temper", "laugh at the same four jokes", "round by the bridge"),
  (1, :refuse, "no known regiment", "very good breakfast", "a lady in Bath"),
  (1, :spend, "old mill", "pay for it twice", "dear flour"),
  (1, :save, "run uphill", "with coal that winter", "damp ditch"),
  (1, :leave, "fever in Rye", "best view of her life", "catches the fever"),
  (1, :stay, "fifth governess", "school of her own", "noise in the attic"),
  (2, :marry, "printer’s widow", "improved", "wears them out"),
  (2, :refuse, "heiress", "asked to dinner", "never forgives"),
  (2, :spend, "folds envelopes", "takes to writing letters", "loses the friend"),
  (2, :save, "railway", "stockbroker’s piano", "consists of a map"),
  (2, :leave, "works in Rye has shut", "harbourmaster", "could have been"),
  (2, :stay, "handbill", "does handsomely", "without finding"),
  (3, :marry, "astronomer", "late on the roof", "to remind her"),
  (3, :refuse, "poet", "gets the umbrella back", "takes in washing"),
  (3, :spend, "camera", "photographed", "fails on a Tuesday"),
  (3, :save, "medium", "new roof", "money is gone"),
  (3, :leave, "medical school", "four thousand babies", "arranges flowers"),
  (3, :stay, "typists", "plants the orchard", "shivers"),
  (4, :marry, "nurse", "sleeps through the night", "then at Christmas"),
  (4, :refuse, "dancer", "best of friends", "the real Gerald"),
  (4, :spend, "roller rink", "queue goes round", "papers the hall"),
  (4, :save, "postage coupons", "feeds half the street", "postcard from Brazil"),
  (4, :leave, "lungs want sun", "at eighty-six", "coughs"),
  (4, :stay, "low tide", "wins the cup", "rowing boat"),
  (5, :marry, "record shop", "dancing", "switch off"),
  (5, :refuse, "dentist", "moth named after her", "tap running"),
  (5, :spend, "painter", "museum now borrows it", "queues in the rain"),
  (5, :save, "chinchillas", "lets her retire", "They are brothers"),
  (5, :leave, "laboratory", "still running", "man who can’t add"),
  (5, :stay, "her profile", "saves its old quarter", "Her elbow"),
  (6, :marry, "flatmate", "what he was waiting for", "a great deal of it"),
  (6, :refuse, "chat room", "very good company", "divorce"),
  (6, :spend, "bakery", "warm bread", "steals it"),
  (6, :save, "ice cubes", "pear tree", "For one afternoon"),
  (6, :leave, "boatyard", "sawdust", "given a clock"),
  (6, :stay, "Head office", "tells him about the ring", "in a meeting"),
]

table word_for(course: Course) -> Word {
  :marry  => :marry
  :refuse => :wait
  :spend  => :gamble
  :save   => :save
  :leave  => :wander
  :stay   => :stay
}

// The life of an heir who would do best to take one course, and whose ring says to take `told`.
fn life_of(generation: Int, temperament: Temperament, best: Course, told: Course) -> Life {
  var courses: [Course; 3] = [:marry, :spend, :leave]
  courses[Int(matter_of(best))] = best
  heir = Heir { generation, name: "Kit", temperament, girth: 40, best: courses }
  Life(heir, Ring(40, [word_for(told)]).inscription)
}

test "there are notes on every tale" {
  expect notes.map(note => (note.0, note.1))
    == [1, 2, 3, 4, 5, 6].flat_map(generation => Course.all.map(best => (generation, best)))
}

test "every tale tells what the heir decided, and ends happily just when that was best" {
  for (generation, best, offer, happy, sad) in notes {
    they = if generation is 1 | 3 | 5 { "She" } else { "He" }
    for temperament in Temperament.all {
      for told in [best, against(best)] {
        life = life_of(generation, temperament, best, told)
        episode = episode_in(life, matter_of(best), "Rye")
        outcome = episode.outcome
        courses_told = Course.all.filter(course => {
          openings(course).any(opening => outcome.starts_with("{they} {opening}"))
        })

        expect (outcome, courses_told) == (outcome, [told])
        expect episode.offer.contains(offer)
        expect outcome.contains(happy) == (told == best) and outcome.contains(sad) == (told != best)
        expect life.goes_well(matter_of(best)) == (told == best)
        expect not (episode.offer + outcome).contains("HOME")
      }
    }
  }
}

test "an heir who leaves settles in the place that was offered" {
  tale = tale_for(each(1..=6), each(Course.leave, Course.stay))
  expect tale.destination is some(place) and tale.offer.contains(place)
}

test "an heir who obeys “Wait” doesn't marry the poet" {
  expect episode_in(life_of(3, :romantic, :refuse, :refuse), :love, "Rye").outcome
    == "She refuses him. He lives to be ninety, and she gets the umbrella back."
}

test "no heir is offered a move to their own town, however it's written" {
  (generation, best) = (each(1..=6), each(Course.leave, Course.stay))
  tale = tale_for(generation, best)
  place = tale.destination else panic("that tale goes nowhere")
  unaccented = place.replace("ü", "u").replace("é", "e")
  decomposed = place.replace("ü", "u\u{308}").replace("é", "e\u{301}")
  for town in [place, unicode.upper(place), unicode.lower(place), unaccented, decomposed] {
    told = tale.told_in(town)
    instead = told.destination else panic("that tale goes nowhere")
    expect unicode.lower(instead) != unicode.lower(place)
    expect told.offer == tale.offer.replace(place, instead).replace("HOME", town)
    expect not (tale.if_yes + tale.if_no).contains(place)
  }

  expect tale.told_in("New {place}").destination == place
}
