// Only the work is saved, so a change to a size, a temperament, a word or the grammar would
// silently rewrite or shorten people's chronicles. The owner accepts that a new form may rewrite a
// life, but none may be lost. If this fails, think of those people before you change the test.
import json
import ./families { the_four }
import ./story { advice_to }

const finished_ledger = `{"family":"quill","works":{`
  + `"ashdown":[{"cut":[2,1]},{"engrave":[1,["not_","wait","go"]]},{"cut":[3,2]},`
  + `{"engrave":[6,["family","shun"]]},{"cut":[2,2]},{"engrave":[0,["love","heals"]]}],`
  + `"marrable":[{"engrave":[2,["wander"]]},{"cut":[2,1]},{"cut":[4,1]},`
  + `{"engrave":[0,["never_"]]},{"engrave":[2,["solitude"]]},{"cut":[2,2]}],`
  + `"quill":[{"cut":[4,2]},{"engrave":[5,["and_","never_"]]},{"cut":[4,1]},`
  + `{"cut":[3,1]},{"engrave":[3,["gold","go"]]},{"engrave":[0,["spend","wait"]]}],`
  + `"penhallow":[{"engrave":[4,["gold","shun"]]},{"cut":[4,1]},{"engrave":[0,["but","romance"]]},`
  + `{"cut":[2,2]},{"cut":[3,2]},{"engrave":[1,["lasts","luck"]]}]}}`

fn saved_lives(family: Family) -> List<Text> {
  match family.surname {
    "Ashdown" => [
      "Ada, timid, 36 mm: Leave home; keep gold; trust love.",
      "Jasper, lavish, 48 mm: Keep gold; trust love; leave not; wait; go home.",
      "Lettie, romantic, 40 mm: Wait; go home; keep gold; leave not.",
      "Walter, thrifty, 53 mm: Shun gold; leave not; wait; go home; keep family.",
      "Joan, aloof, 44 mm: Leave; go home; keep family; shun gold.",
      "Robin, restless, 56 mm: Leave; love heals; go home; keep family; shun gold.",
    ]
    "Marrable" => [
      "Kitty, restless, 52 mm: Wander, and love; never follow luck; keep family.",
      "Edmund, aloof, 42 mm: Wander, and love; follow luck; keep family.",
      "Flora, lavish, 35 mm: Follow luck; keep family and love.",
      "Cecil, timid, 46 mm: Keep family never, and love; follow luck.",
      "Maureen, thrifty, 56 mm: Follow luck; keep family never, and love solitude.",
      "Theo, romantic, 45 mm: Follow luck never, and love solitude.",
    ]
    "Quill" => [
      "Honora, aloof, 38 mm: Fear not love; travel; spend gold.",
      "Fintan, restless, 50 mm: Fear not love, and never travel; spend gold.",
      "Agnes, thrifty, 41 mm: Spend gold; fear love, and never travel.",
      "Lorcan, romantic, 34 mm: Fear love, and never spend gold.",
      "Nuala, timid, 45 mm: Go; love, and never spend gold; fear gold.",
      "Declan, lavish, 56 mm: Fear gold; go; spend; wait; love, and never spend gold.",
    ]
    "Penhallow" => [
      "Loveday, romantic, 49 mm: Love never lies; seek gold; shun home, not gold.",
      "Silas, thrifty, 40 mm: Seek gold; shun home, not gold; love lies.",
      "Tamsin, restless, 52 mm: Shun home, not gold; love, but romance lies; seek gold.",
      "Arthur, timid, 43 mm: Seek home, not gold; love, but romance lies.",
      "Morwenna, lavish, 35 mm: Seek home, not gold; romance lies.",
      "Jory, aloof, 47 mm: Romance lasts; luck lies; seek home, not gold.",
    ]
    else => panic("that isn't one of the four")
  }
}

test "a ledger that's already saved tells the same lives for all 24 heirs" {
  family = each(the_four)
  chronicle = json.decode<Ledger>(finished_ledger).chronicle_of(family)
  lives = chronicle.chapters.map(chapter => {
    heir = chapter.life.heir
    "{heir.name}, {heir.temperament.name}, {chapter.ring.girth} mm: {advice_to(chapter.life)}"
  })

  expect lives == saved_lives(family) and chronicle.blessings() == 18
}
