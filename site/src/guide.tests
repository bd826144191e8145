import test_tabs { css, open_tab }

test "the guide says what its examples and the words mean" with test_tabs {
  tab = open_tab("/")
  tab.click("How it works")
  expect tab.texts(css(".examples dd")) == [
    "leave home", "save", "stay single", "spend", "stay home", "marry", "stay single, spend",
    "spend, stay home", "spend, leave home", "stay single, leave home", "stay home", "marry, save",
  ]
  expect tab.texts(css(".examples dt"))[10..]
    == ["Never leave home and family.", "Fear not love and gold."]
  expect tab.texts(css(".glossary dd")) == [
    "love, marry, romance",
    "wait, solitude",
    "spend, gamble, luck",
    "save, gold, thrift",
    "go, leave, wander, travel",
    "stay, home, family",
    "love, save, go, stay, keep, seek, trust, follow, lasts, heals",
    "spend, leave, fear, shun, forget, fades, lies, hurts",
  ]
  expect tab.texts(css(".glossary dt")) == [
    "marry", "stay single", "spend", "save", "leave home", "stay home", "for a thing", "against it",
  ]
  expect tab.texts(css(".own strong"))
    == ["Found them.", "Send them.", "Correct them.", "Forget them."]
  tab.press("escape")
  expect tab.count(css("dialog")) == 0
}
