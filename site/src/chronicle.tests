import ./grammar { punctuated }
import ./solutions { solution }

test "every family can have all eighteen choices turn out well" {
  family = each(Family.all)
  chronicle = Chronicle(family, solution(family))
  expect chronicle.blessings() == 18 and chronicle.next_heir() is none
}

test "cutting one word sends a timid heir away from home" {
  life = Chronicle(:ashdown, [:cut(2, 1)]).chapters[0].life
  expect life.reading.map(it => punctuated(it.clauses)) == "Leave home; keep gold; trust love."
  expect Matter.all.map(matter => life.decision(matter).course) == [:marry, :save, :leave]
}

test "a choice turns out well by luck too, when an heir's nature happens to be right" {
  // With no words left, Ada refuses, saves and stays. Only the saving is wise.
  expect Chronicle(:ashdown, [:cut(0, 7)]).blessings() == 1
}

test "a chronicle stops at the first work that's refused, and at the last heir" {
  expect Chronicle(:ashdown, [:cut(2, 1), :cut(0, 1), :engrave(0, [:go])]).chapters.size == 1
  expect Chronicle(:ashdown, solution(:ashdown) + [Work.cut(0, 1)]).chapters.size == 6
}

test "any saved work gives a chronicle" (family: Family, works: List<Work>) {
  chronicle = Chronicle(family, works)
  expect chronicle.works() == works[..chronicle.chapters.size]
}

test "each family's first heir is handed the wedding ring, and the rest follow in turn" {
  (family, girth, motto, names) = each(
    (
      Family.ashdown,
      42,
      "trust love never leave home keep gold",
      "Ada Jasper Lettie Walter Joan Robin",
    ),
    (
      Family.marrable,
      41,
      "keep family and love never follow luck",
      "Kitty Edmund Flora Cecil Maureen Theo",
    ),
    (
      Family.quill,
      46,
      "fear not love travel but never spend gold",
      "Honora Fintan Agnes Lorcan Nuala Declan",
    ),
    (
      Family.penhallow,
      38,
      "love never lies seek home not gold",
      "Loveday Silas Tamsin Arthur Morwenna Jory",
    ),
  )

  chapters = Chronicle(family, solution(family)).chapters
  expect chapters[0].before.girth == girth
  expect chapters[0].before.inscription.map(it => it.word.text).join(" ") == motto
  expect chapters.map(chapter => chapter.life.heir.name).join(" ") == names
  expect chapters.map(chapter => chapter.life.heir.year()) == [1818, 1849, 1883, 1921, 1958, 1997]
}
