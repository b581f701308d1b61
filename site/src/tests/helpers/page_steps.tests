// Steps that the page's tests share.
import json
import test_tabs { BrowserTab, css, open_blank_tab, open_tab }
import ../../examples { Example }
import ../../plan { Plan }
import ../../sketch { hole }
import ../../views/part_art { drawn }

pub fn open_example(example: Example) -> BrowserTab {
  tab = open_tab("/")
  start_from(tab, example)
  tab
}

pub fn open_plan(plan: Plan) -> BrowserTab {
  tab = open_tab("/")
  open_file(tab, json.encode(plan))
  tab
}

pub fn open_on_phone() -> BrowserTab {
  tab = open_blank_tab()
  tab.add_touch_screen()
  tab.resize(390, 800)
  tab.visit("/")
  tab
}

pub fn open_file(tab: BrowserTab, contents: [u8]) {
  tab.add_file("bench.json", "application/json", contents)
  tab.type(css("input[type=file]"), "bench.json")
}

pub fn start_from(tab: BrowserTab, example: Example) {
  tab.click("Start from")
  tab.click(example.title)
}

pub fn part_names(tab: BrowserTab) -> Text { tab.texts(css(".part-name")).join(" ") }

pub fn enter(tab: BrowserTab, field: Str, text: Str) {
  tab.type(field, text)
  tab.press("enter")
}

pub fn difference(tab: BrowserTab) -> Text { tab.texts(css(".difference > *")).join(", ") }

// The ± figure.
pub fn figure(tab: BrowserTab) -> Text { tab.texts(css(".uncertainty > *")).join(", ") }

pub fn shares(tab: BrowserTab) -> List<Text> {
  tab.texts(css(".shares li > *")).chunks(2).map(share => share.join(" "))
}

pub fn point_at_hole(tab: BrowserTab, label: Str) {
  center = hole(label).center()
  tab.point_at(css("#board"), drawn(center.x), drawn(center.y))
}

pub fn drag(tab: BrowserTab, from: Str, to: Str) {
  point_at_hole(tab, from)
  tab.pointer_down()
  point_at_hole(tab, to)
  tab.pointer_up()
}

pub fn add_part(tab: BrowserTab, kind: Str, label: Str) {
  tab.click("Add {kind}")
  drag(tab, label, label)
}

pub fn remove_part(tab: BrowserTab, label: Str) {
  tab.click(label)
  tab.click("Remove")
}

pub fn set_own_placing(tab: BrowserTab, part: Str, text: Str) {
  tab.click(part)
  enter(tab, "Own placing", text)
}

pub fn cautions(tab: BrowserTab) -> List<Text> { tab.texts(css(".caution")) }

pub fn advice(tab: BrowserTab) -> List<Text> { tab.texts(css(".advice > *")) }

pub fn search_advice(tab: BrowserTab) -> List<Text> { tab.texts(css(".search > *")) }

// What that says under a range that's covered.
pub const covered =
  "It's covered: all of it is within the travel, and keeps both paths and every lit mirror."

// The bolting plan's list has a row for each mount, such as "Mirror MR1|C10|C9, C10|Faces south|".
pub fn mount_rows(tab: BrowserTab) -> List<Text> {
  tab.texts(css(".paper tbody tr:has(.to-tick) > *")).chunks(5).map(row => row.join("|"))
}
