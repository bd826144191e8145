// Steps and questions that the page tests share.
import test_tabs { BrowserTab, css }

// The words that are drawn on the large ring, clockwise from the top.
pub fn engraved_words(tab: BrowserTab) -> Text {
  tab.texts(css(".dial .lettering")).map(text => text.replace(" ", "").lower_ascii()).join(" ")
}

pub fn text_of(tab: BrowserTab, selector: Str) -> Text { tab.texts(css(selector)).join(" / ") }
