// Helpers for the page tests.
import test_tabs { BrowserTab, css }

// The names on the cards in a column, which is named as in `Column`.
pub fn cards(tab: BrowserTab, column: Str) -> List<Text> { tab.texts(css(".stack-{column} h3")) }

// The lines under a card's name.
pub fn notes(tab: BrowserTab, battery: Str) -> List<Text> {
  tab.texts(css("article[aria-label='{battery}'] p"))
}

pub fn alerts(tab: BrowserTab) -> List<Text> { tab.texts(css("dialog .alert")) }

pub fn move(tab: BrowserTab, battery: Str, column: Str) {
  tab.click("Hand over {battery}")
  tab.click(css("dialog .segmented button", text: column))
  tab.click("Record handover")
}
