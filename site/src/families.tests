test "no heir would find all of their best courses unadvised" {
  heir = each(each(the_four).heirs)
  expect Matter.all.any(matter => heir.best_course(matter) != heir.temperament.leaning(matter))
}

test "a surname takes “es” only after s, x, z, ch or sh" {
  (surname, plural) = each(
    ("Jones", "Joneses"),
    ("Fox", "Foxes"),
    ("Ruiz", "Ruizes"),
    ("Finch", "Finches"),
    ("Marsh", "Marshes"),
    ("MARSH", "MARSHes"),
    ("Smith", "Smiths"),
    ("Kelly", "Kellys"),
    ("Ó Néill", "Ó Néills"),
  )

  expect Family { ..ashdowns, surname }.plural() == plural
}
