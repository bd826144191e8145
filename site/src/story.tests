import ./solutions { solution }
import ./words { Course }

fn origins(family: Family) -> List<Text> {
  chronicle = Chronicle(family, solution(family))
  family.heirs().map(heir => {
    origin = origin_of(heir, chronicle)
    "{origin.kinship}, {origin.town}"
  })
}

test "the ring follows a married heir abroad, and comes back from an unmarried one" {
  // Silas leaves for Halifax but never marries, so his niece is still in Edinburgh.
  expect origins(:penhallow) == [
    "daughter of Jenifer and Digory, Fowey",
    "son of Loveday, Edinburgh",
    "niece of Silas, Edinburgh",
    "son of Tamsin, Zürich",
    "daughter of Arthur, Zürich",
    "nephew of Morwenna, Zürich",
  ]
}

test "only a tale about leaving home has a destination" {
  best = each(Course.all)
  expect (tale_for(each(1..=6), best).destination is not none) == (best.matter == :home)
}

test "an episode quotes the clause that decided it" {
  chapter = Chronicle(:ashdown, [:cut(2, 1)]).chapters[0]
  expect resizing_story(chapter) == "The ring is taken in from 42 mm to 36 mm, and loses “never”."
  expect reading_story(chapter.life) == "Being timid, she starts at “leave”."
  expect episode_in(chapter.life, :home, "Rye") == Episode {
    offer: "There is fever in Rye, and a cousin writes of a spare room in Edinburgh.",
    reason: "“Leave home,” says the ring, against all her instincts.",
    outcome: "She takes the night coach, sick with nerves, and wakes to the best view of her life.",
  }

  expect episode_in(chapter.life, :money, "Rye").reason
    == "“Keep gold,” says the ring, which is just what she thought."
}

test "a ring with no sentence gets no credit" {
  // Without "keep", nothing can be said about "gold".
  chapter = Chronicle(:ashdown, [:cut(5, 1)]).chapters[0]
  expect reading_story(chapter.life) == "Ada turns it round and round, and finds no advice at all."
  episode = episode_in(chapter.life, :love, "Rye")
  expect episode.reason == "With no word from the ring on love, she follows her nature."
  expect episode.outcome.starts_with("She refuses him")
}

test "a stretch is quoted in its order, though it runs over the end of the list" {
  expect resizing_story(Chronicle(:ashdown, [:cut(6, 2)]).chapters[0]).ends_with("“gold trust”.")
}

expect wedding_story(each(Family.all)).contains("marries")
