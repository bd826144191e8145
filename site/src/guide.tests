import test_tabs { css, open_tab }

test "the guide says what its examples and the words mean" with test_tabs {
  tab = open_tab("/")
  tab.click("How it works")
  expect tab.texts(css(".examples dd")) == [
    "leave home", "save", "stay single", "spend", "stay home", "marry", "stay single, spend",
    "spend, stay home", "spend, leave home", "stay single, leave home",
  ]
  expect tab.texts(css(".glossary dd"))[..2] == ["love, marry, romance", "wait, solitude"]
  tab.press("escape")
  expect tab.count(css("dialog")) == 0
}
