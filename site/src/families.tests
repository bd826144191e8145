test "every finger needs the band changed, by at least the width of a short word" {
  family = each(the_four)
  var girth = family.wedding_ring().girth
  expect family.heirs.map(heir => heir.generation) == [1, 2, 3, 4, 5, 6]
  for heir in family.heirs {
    expect (heir.girth - girth).abs() >= 6
    girth = heir.girth
  }
}

test "every heir has a best course in each matter, and wouldn't find them all unadvised" {
  heir = each(each(the_four).heirs)
  expect Matter.all.all(matter => heir.best_course(matter).matter == matter)
  expect Matter.all.any(matter => heir.best_course(matter) != heir.temperament.leaning(matter))
}

test "a surname takes “es” only after s, x, z, ch or sh" {
  (surname, plural) = each(
    ("Jones", "Joneses"),
    ("Fox", "Foxes"),
    ("Ruiz", "Ruizes"),
    ("Finch", "Finches"),
    ("Marsh", "Marshes"),
    ("MARSH", "MARSHes"),
    ("Smith", "Smiths"),
    ("Kelly", "Kellys"),
    ("Ó Néill", "Ó Néills"),
  )

  expect Family { ..ashdowns, surname }.plural() == plural
}
