// Whatever the pointer can do or find out, so can someone who has only the keys.
import test_tabs { BrowserTab, css, open_tab }

with test_tabs

// Presses Tab until the target has the focus. It's false if that never happens.
fn tab_to(tab: BrowserTab, target: Str) -> Bool {
  for _ in 0..60 {
    tab.press("tab")
    if tab.count(target) == 1 and tab.is_focused(target) { return true }
  }

  false
}

test "a block's thickness is changed with the keys alone" {
  tab = open_tab("/")
  tab.press_in("Glass GL1", "enter")
  expect tab_to(tab, "Thickness")
  tab.type("Thickness", "10")
  tab.press("enter")
  tab.click("Bolting plan")
  expect tab.is_visible("Fused silica, 10.000 mm thick")
}

test "a branch that ends at a dump is picked out with the keys alone" {
  tab = open_tab("/")
  expect tab_to(tab, css(".branches tbody tr:first-child"))
  expect tab.attribute(css(".pointed-at"), "points") == "112.5,362.5 562.5,362.5 562.5,199.5"
}
