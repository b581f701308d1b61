// Steps that the page's tests share.
import test_tabs { BrowserTab, css, open_tab }
import ./examples { Example }

pub fn open_example(example: Example) -> BrowserTab {
  tab = open_tab("/")
  start_from(tab, example)
  tab
}

pub fn start_from(tab: BrowserTab, example: Example) {
  tab.click("Start from")
  tab.click(example.title)
}

pub fn part_names(tab: BrowserTab) -> Text { tab.texts(css(".part-name")).join(" ") }

pub fn enter(tab: BrowserTab, field: Str, text: Str) {
  tab.type(field, text)
  tab.press("enter")
}

pub fn difference(tab: BrowserTab) -> Text { tab.texts(css(".difference > *")).join(", ") }
