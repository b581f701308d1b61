// Nothing that someone has made is lost.
import test_tabs { css, open_tab }
import ./steps { enter, start_from }

with test_tabs

test "a plan is still there after a look at an example and a reload" {
  tab = open_tab("/")
  enter(tab, "Target", "123")
  start_from(tab, :michelson)
  tab.reload()
  tab.click("Start from")
  tab.click(css("[role=menuitem]", text: "Back to Mach–Zehnder with a delay line (12 parts)"))
  expect tab.value("Target") == "123.000"
}

test "a title is printed and kept, even if Enter isn't pressed" {
  tab = open_tab("/")
  tab.click("Bolting plan")
  tab.type("Title", "Time bins")
  expect tab.is_visible("Bolting plan: Time bins")
  tab.reload()
  tab.click("Bolting plan")
  expect tab.value("Title") == "Time bins"
}
