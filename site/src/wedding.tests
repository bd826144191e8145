import ./samples { jones_names, wedding_with }
import ./words { words_of }

fn fault_of(motto: Str) -> MottoFault? { wedding_with(motto).motto_fault() }

test fault_of {
  "love never fades seek home before gold" => none
  "seek love but not gold"                 => :stray(3)
  "gold keep"                              => :stray(1)
  "keep gold and"                          => :unfinished
  "spend home"                             => :unfinished
  ""                                       => :empty
}

test "no word can be punched that would take the motto past 56 mm" {
  var wedding = wedding_with("never leave home and family keep gold trust love")
  wedding.punch(:romance)
  expect wedding.width() == 49
  wedding.punch(:wander)
  expect wedding.width() == 56 and wedding.room() == 0
  wedding.rub_out(0)
  expect wedding.motto == words_of("leave home and family keep gold trust love wander")
}

test "the wedding ring is as long as the motto, or 34 mm if that's more" {
  expect wedding_with("go").girth() == 34
  expect wedding_with("love never lies seek home not gold").girth() == 35
}

test "each name is 1 to 30 characters, and at most 500 code points, once it's trimmed" {
  (name, is_good) = each(
    (Text("J"), true),
    ("", false),
    ("   ", false),
    ("\u{a0}\u{3000}", false),
    ("  {"x".repeat(30)}  ", true),
    ("x".repeat(31), false),
    ("é".repeat(30), true),
    ("e\u{301}".repeat(30), true),
    ("💍".repeat(30), true),
    ("💍".repeat(31), false),
    (" 💍{"\u{301}".repeat(499)} ", true),
    ("e{"\u{301}".repeat(500)}", false),
    ("e{"\u{301}".repeat(16)}".repeat(30), false),
  )

  names = each(
    Names { ..jones_names, surname: name },
    Names { ..jones_names, bride: name },
    Names { ..jones_names, groom: name },
    Names { ..jones_names, town: name },
  )

  expect Wedding { ..wedding_with("go"), names }.is_in_order() == is_good
}

expect not wedding_with(each("", "gold keep", "spend home")).is_in_order()
