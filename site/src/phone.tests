import test_tabs { BrowserTab, css, open_blank_tab }
import ./steps { part_names }

with test_tabs

fn open_on_phone() -> BrowserTab {
  tab = open_blank_tab()
  tab.add_touch_screen()
  tab.resize(390, 800)
  tab.visit("/")
  tab
}

test "both screens fit a phone" {
  tab = open_on_phone()
  tab.tap("Stage ST1")
  expect not tab.overflows_horizontally(css("html"))
    and not tab.overflows_horizontally(css(".inspector"))
  tab.tap("Bolting plan")
  expect not tab.overflows_horizontally(css("html"))
}

test "a finger adds a part and then drags it" {
  tab = open_on_phone()
  tab.tap("Add dump")
  tab.finger_down(css("#board"), 112.5, 112.5)
  tab.finger_up()
  expect tab.is_visible("Dump BD2 at E5")
  tab.finger_down(css("#board"), 112.5, 112.5)
  tab.finger_move(css("#board"), 237.5, 187.5)
  tab.finger_up()
  expect tab.is_visible("Dump BD2 at H10") and part_names(tab).ends_with("BD1 BD2")
}
