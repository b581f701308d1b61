import test_tabs { BrowserTab, css, open_tab }
import ./steps { difference, enter, open_example, part_names }

with test_tabs

fn selection(tab: BrowserTab) -> Text { tab.texts(css(".inspector hgroup > *")).join(". ") }

fn endings(tab: BrowserTab) -> List<Text> { tab.texts(css(".branches .status")) }

test "turning a mirror away loses its path, and Undo brings it back" {
  tab = open_tab("/")
  tab.click("Mirror MR4")
  expect selection(tab) == "Mirror MR4 at O23. Faces northwest"
  tab.click("Turn")
  expect selection(tab) == "Mirror MR4 at O23. Faces north" and endings(tab)[0] == "Stopped by MR4"
  expect difference(tab) == "" and tab.is_visible("No light goes this way now")
  tab.click("Remove")
  expect selection(tab) == "" and endings(tab)[0] == "Escapes east"
  tab.click("Undo")
  tab.click("Undo")
  expect difference(tab) == "691.577 mm, 2306.851 ps"
}

// 710 mm × 1.000274, less 10 mm × (1.524889 − 1.000274).
test "a block's material and thickness change the difference" {
  tab = open_tab("/")
  tab.click("Glass GL1")
  tab.type("Material", "N-BK7")
  tab.type("Thickness", "10")
  tab.click("Iris IR1")
  expect difference(tab).starts_with("704.948 mm") and tab.value("Opening") == "6.000"
}
