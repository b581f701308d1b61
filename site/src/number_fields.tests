import test_tabs { BrowserTab, css, open_tab }
import ./steps { enter }

with test_tabs

// The page's own warnings, and then any that Stet gives for it.
fn messages(tab: BrowserTab) -> List<Text> {
  shown = tab.texts(css("[data-kind=warning]")) + tab.texts(css("#notices > *"))
  shown.map(text => text.replace(" ×", ""))
}

test "a refused target says what's allowed, and stays as it was" {
  set_time_limit(2m)
  tab = open_tab("/")
  enter(tab, "Target", each("299.7925", "100000", "abc"))
  expect messages(tab)
    == ["Target has to be a number from −99999 to 99999, with three decimal places at most."]
  expect tab.value("Target") == "2500.000" and tab.value("Unit") == "ps" and tab.is_disabled("Undo")
}
