import test_tabs { css, open_tab }

test "the page opens on the wedding ring" with test_tabs {
  tab = open_tab("/")
  expect tab.texts(css(".lettering")).map(text => text.replace(" ", "")).join(" ")
    == "TRUST LOVE NEVER LEAVE HOME KEEP GOLD"
}
