// Nothing that someone has made is lost.
import json
import test_tabs { css, open_tab }
import ../../examples { Example }
import ../helpers/page_steps { enter, open_example, open_file, start_from }

with test_tabs

test "a plan is still there after a look at an example and a reload" {
  tab = open_tab("/")
  enter(tab, "Target", "123")
  start_from(tab, :michelson)
  tab.reload()
  tab.click("Start from")
  tab.click(css("[role=menuitem]", text: "Back to Mach–Zehnder with a delay line (12 parts)"))
  expect tab.value("Target") == "123.000"
}

test "a title is printed and kept, even if Enter isn't pressed" {
  tab = open_tab("/")
  tab.click("Bolting plan")
  tab.type("Title", "Time bins")
  expect tab.is_visible("Bolting plan: Time bins")
  tab.reload()
  tab.click("Bolting plan")
  expect tab.value("Title") == "Time bins"
}

test "each title that's typed is one step of Undo" {
  tab = open_tab("/")
  tab.click("Bolting plan")
  enter(tab, "Title", "T")
  for key in ["i", "m", "e"] { tab.press(key) }
  expect tab.is_visible("Bolting plan: Time")
  tab.click("Undo")
  expect tab.value("Title") == "T"
}

type Replacement = by_example | by_file | in_another_tab

test "however plans are replaced, each comes back just as it was" {
  set_time_limit(3m)
  way = each(Replacement.all)
  tab = open_tab("/")
  var made = List<Text?>()
  for number in 0..3 {
    tab.click("Bench")
    enter(tab, "Target", "{number}")
    tab.click("Bolting plan")
    enter(tab, "Title", "Plan {number}")
    made.push(tab.stored(:local, "plan"))
    match way {
      :by_example => start_from(tab, :delay_line)
      :by_file => open_file(tab, json.encode(Example.delay_line.plan()))
      :in_another_tab => open_example(:delay_line).close()
    }

    tab.reload()
  }

  for number, saved in made {
    tab.click("Start from")

    // An example that wasn't changed isn't offered again, and no plan is offered twice.
    expect tab.count(css("[role=menuitem]")) == Example.all.size + 3
    tab.click("Back to Plan {number} (12 parts)")
    expect tab.stored(:local, "plan") == saved
  }
}
