import test_tabs { css, open_tab }
import ./families { ashdowns, marrables }
import ./steps { icons_in, play, serve, styled, text_of }

with test_tabs

test "the gauge shows a cut that's too short, and the ring can't be given until it's longer" {
  tab = open_tab("/")
  play(tab, ashdowns, [:cut(2, 1), :engrave(0, [:never_, :marry])])

  // The band is 48 mm, its words take 44, and Lettie needs 40.
  expect styled(tab, ".gauge .limit", "left").is_near(83.33, 0.01)
  expect styled(tab, ".gauge .filled", "width").is_near(91.67, 0.01)

  tab.click("Take it back from Jasper")
  tab.click("Clear")
  for step in ["Engrave go", "Engrave solitude", "Give it to Jasper", "Pass it on to Lettie"] {
    tab.click(step)
  }

  tab.press_in("Cut go, word 7", "space")
  expect text_of(tab, ".measure") == "The words take 41 mm. Cut 1 mm more."
  expect tab.is_disabled("Give it to Lettie") and tab.count(css(".gauge.over")) == 1

  tab.press_in("Cut love, word 6", "space")
  expect text_of(tab, ".measure") == "The words take 36 mm. They fit."
  expect not tab.is_disabled("Give it to Lettie") and tab.count(css(".gauge.over")) == 0
}

test "a word has to go even when they'd all fit" {
  tab = open_tab("/")
  play(tab, ashdowns, [:cut(2, 1), :engrave(0, [:go])])
  expect text_of(tab, ".measure") == "The words take 35 mm. The saw must take at least one."
  expect tab.is_disabled("Give it to Lettie")
}

test "the ring turns both ways" {
  tab = open_tab("/")
  for side in ["right", "right", "left"] { tab.click("Turn the ring {side}") }
  expect styled(tab, ".turntable", "rotate") == 60.0
}

test "each + is at its joint" {
  tab = open_tab("/")
  play(tab, ashdowns, [:cut(2, 1)])

  // The new gold is at the top, and "leave home keep" is exactly half of the old words.
  place =
    tab.attribute("Add the gold before gold, word 4", "transform") else panic("it isn't placed")
  expect place.replace("-0.00", "0.00") == "translate(0.00 283.20)"
}

test "pressing on a word's letters marks that very word" {
  set_time_limit(120s)
  tab = open_tab("/")
  tab.resize(1280, 1000)
  for i, word in ["trust", "love", "never", "leave", "home", "keep", "gold"] {
    letter = tab.bounding_box(css(".dial .piece:nth-of-type({i + 1}) text:nth-of-type(2)"))
    dial = tab.bounding_box(css(".dial"))
    tab.point_at(
      css(".dial"),
      letter.x + letter.width / 2.0 - dial.x,
      letter.y + letter.height / 2.0 - dial.y,
    )
    tab.pointer_down()
    tab.pointer_up()
    expect text_of(tab, ".sawn").replace(" ", "").lower_ascii() == word
    expect tab.attribute(css(`.target[aria-pressed="true"]`), "aria-label")
      == "Cut {word}, word {i + 1}"
    tab.click("Clear")
  }
}

test "the pointer is at the heir's first word while others are marked for the saw" {
  tab = open_tab("/")
  tab.click("Cut never, word 3")

  // She starts at "leave". The three words before it take 17 mm, and 3/7 of the 4 to spare, out
  // of 42.
  expect tab.attribute(css(".pointer"), "transform") is some(turn)
    and turn.starts_with("rotate(160.40")
}

test "in a narrow window, the bar of buttons doesn't hide a punch that has the keyboard's focus" {
  set_time_limit(120s)
  tab = open_tab("/")
  tab.resize(390, 700)
  play(tab, ashdowns, [:cut(2, 1)])
  tab.focus("Engrave love")
  while not tab.is_focused("Engrave never") { tab.press("tab") }
  expect not tab.bounding_box("Engrave never").overlaps(tab.bounding_box(css(".actions")))
}

test "Tab brings every control on the bench into view, in any small window" {
  set_time_limit(120s)
  (width, height) = each((320, 568), (640, 400))
  tab = open_tab("/")
  tab.resize(width, height)
  if each(false, true) { play(tab, ashdowns, [:cut(2, 1)]) }
  bar = tab.bounding_box(css(".actions"))
  tab.focus("How it works")
  while tab.count(css(".actions :focus")) == 0 {
    control = tab.bounding_box(css(":focus"))
    expect 0.0 < control.y + control.height / 2.0 < bar.y
    tab.press("tab")
  }
}

test "the saw's instructions only speak of words that are on the ring" {
  tab = open_tab("/")
  serve(tab, "Marrables")
  left = each(0, 1, 2)
  play(tab, marrables, [:engrave(0, [:go]), :cut(0, 8 - left)])
  how = text_of(tab, ".tools h2 + .how")
  expect (how.contains("Choose a word"), how.contains("neighbours")) == (left > 0, left > 1)
}

test "each choice on the bench has its matter's picture, and a tick just if it would go well" {
  tab = open_tab("/")
  play(tab, ashdowns, [:cut(2, 1)])
  expect text_of(tab, ".prospect h3") == "Best to marry / Best to save / Best to stay home"
  expect [1, 2, 3].flat_map(n => icons_in(tab, ".prospect:nth-child({n}) h3"))
    == ["heart", "coins", "house"]
  expect [1, 2, 3].flat_map(n => icons_in(tab, ".prospect:nth-child({n}) .forecast"))
    == ["tick", "tick", "cross"]
}

test "on a phone, the line by the buttons ticks just the choices that would go well" {
  set_time_limit(120s)
  tab = open_tab("/")
  tab.resize(360, 740)
  play(tab, ashdowns, [:cut(2, 1)])
  expect tab.is_visible(css(".actions .goals"))
  expect text_of(tab, ".goals span") == "marry / save / stay home"
  expect [1, 2, 3].flat_map(n => icons_in(tab, ".goals span:nth-of-type({n})"))
    == ["tick", "tick", "cross"]
}
