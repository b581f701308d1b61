// Whatever the pointer can do or find out, so can someone who has only the keys.
import test_tabs { BrowserTab, css, open_tab }
import ../../examples { Example }
import ../helpers/page_steps { enter, open_example }

with test_tabs

// Presses Tab until the target has the focus. It's false if that never happens.
fn tab_to(tab: BrowserTab, target: Str) -> Bool {
  for _ in 0..60 {
    tab.press("tab")
    if tab.count(target) == 1 and tab.is_focused(target) { return true }
  }

  false
}

test "a block's thickness is changed with the keys alone" {
  tab = open_tab("/")
  tab.press_in("Glass GL1", "enter")
  expect tab_to(tab, "Thickness")
  enter(tab, "Thickness", "10")
  tab.click("Bolting plan")
  expect tab.is_visible("Fused silica, 10.000 mm thick")
}

test "a branch that ends at a dump is picked out with the keys alone" {
  tab = open_tab("/")
  expect tab_to(tab, css(".branches tbody tr:first-child"))
  expect tab.attribute(css(".pointed-at"), "points") == "112.5,362.5 562.5,362.5 562.5,199.5"
}

test "the keys reach the end of every part's settings, and it stays selected" {
  set_time_limit(2m)
  tab = open_tab("/")
  key = each("enter", "space")
  for name, part in Example.delay_line.plan().bench.parts {
    tab.click("{part.kind.title()} {name}")
    clicked = tab.texts(css(".inspector"))
    tab.press("escape")
    tab.press_in("{part.kind.title()} {name}", key)
    expect tab_to(tab, "Remove") and tab.texts(css(".inspector")) == clicked
  }
}

test "the keys pick out every branch, just as the pointer does" {
  set_time_limit(2m)
  tab = open_example(each(:delay_line, :cavity))
  rows = List.filled_by(
    tab.count(css(".branches .status")),
    i => css(".branches tbody tr:nth-child({i + 1})"),
  )
  var lines = List<Text?>()
  for row in rows {
    tab.hover(row)
    lines.push(tab.attribute(css(".pointed-at"), "points"))
  }

  tab.hover("Help")
  for i, row in rows {
    expect tab_to(tab, row) and tab.attribute(css(".pointed-at"), "points") == lines[i]
  }

  tab.focus("Help")
  expect rows.size >= 4 and tab.count(css(".pointed-at")) == 0
}
