// What the number fields take and refuse, in several languages.
import random
import test_tabs { BrowserTab, css, open_blank_tab, open_tab }
import ../../units { Thousandths }
import ../helpers/page_steps { drag, enter }

with test_tabs

// The page's own warnings, and then any that Stet gives for it.
fn messages(tab: BrowserTab) -> List<Text> {
  shown = tab.texts(css("[data-kind=warning]")) + tab.texts(css("#notices > *"))
  shown.map(text => text.replace(" ×", ""))
}

test "a refused target says what's allowed, and stays as it was" {
  set_time_limit(2m)
  tab = open_tab("/")
  enter(tab, "Target", each("299.7925", "100000", "abc"))
  expect messages(tab)
    == ["Target has to be a number from −99999 to 99999, with three decimal places at most."]
  expect tab.value("Target") == "2500.000" and tab.value("Unit") == "ps" and tab.is_disabled("Undo")
}

// Every field that has to have a number, with a part to select that shows it.
table Field | label: Str      | part: Str   | least: Thousandths | most: Thousandths | range: Str {
  target    | "Target"        | "Laser LD1" | -99_999            | 99_999            | "−99999 to 99999"
  reading   | "Stage reading" | "Laser LD1" | 0                  | 100               | "0.000 to 100.000 mm"
  diameter  | "Beam diameter" | "Laser LD1" | 0.1                | 20                | "0.100 to 20.000 mm"
  opening   | "Opening"       | "Iris IR1"  | 0.1                | 20                | "0.100 to 20.000 mm"
  thickness | "Thickness"     | "Glass GL1" | 0.1                | 60                | "0.100 to 60.000 mm"
  placing   | "Placing"       | "Laser LD1" | 0                  | 5                 | "0.000 to 5.000 mm"
  glass     | "Glass"         | "Laser LD1" | 0                  | 5                 | "0.000 to 5.000 mm"
}

// Enters text that has to be refused, and gives the one message that's shown.
fn refusal(tab: BrowserTab, field: Field, text: Str) -> Text {
  before = tab.value(field.label)
  enter(tab, field.label, text)
  shown = messages(tab)
  expect shown.size == 1 and shown[0].starts_with("{field.label} has to be")
  expect tab.value(field.label) == before and tab.is_disabled("Undo")
  tab.click("Dismiss")
  shown[0]
}

test "whatever a number's field refuses, it says what's allowed" {
  set_time_limit(5m)
  field = each(Field.all)
  tab = open_tab("/")
  tab.click(field.part)
  for outside in [field.least - 0.001, field.most + 0.001] {
    expect refusal(tab, field, "{outside}").contains("from {field.range}")
  }

  for text in ["", "abc", "1.2345", "2 mm", "9".repeat(30)] {
    expect refusal(tab, field, text)
      .ends_with("a number from {field.range}, with three decimal places at most.")
  }

  for limit in [field.least, field.most] {
    enter(tab, field.label, "{limit}")
    expect messages(tab) == [] and tab.value(field.label) == "{limit}"
  }

  tab.click("Undo")
  expect tab.value(field.label) == "{field.least}"
}

test "a target may be written as people write numbers" {
  set_time_limit(2m)
  tab = open_tab("/")
  for (text, amount) in [("−5", "-5.000"), ("１２．５", "12.500"), (" 1,000.5 ", "1000.500")] {
    enter(tab, "Target", text)
    tab.reload()
    expect tab.value("Target") == amount
  }
}

test "a press on another part takes or refuses what was typed, once" {
  set_time_limit(2m)
  tab = open_tab("/")
  for text in ["7", "abc"] {
    tab.click("Iris IR1")
    tab.type("Opening", text)
    drag(tab, "O16", "O16")
    expect tab.value("Thickness") == "40.000"
  }

  expect messages(tab)
    == ["Opening has to be a number from 0.100 to 20.000 mm, with three decimal places at most."]
  tab.click("Iris IR1")
  expect tab.value("Opening") == "7.000"
  tab.click("Undo")
  expect tab.value("Opening") == "6.000" and tab.is_disabled("Undo")
}

fn open_in(language: Str) -> BrowserTab {
  tab = open_blank_tab()
  tab.set_language(language)
  tab.visit("/")
  tab
}

fn two_numbers(label: Str) -> Text {
  "{label} could be two numbers. Write it with a point for the decimal mark, and no comma."
}

test "a point is the decimal mark in any language, and a comma that's unclear gets one message" {
  set_time_limit(3m)
  tab = open_in(each("de", "es", "fr", "en", "zh"))
  enter(tab, "Stage reading", "58,952")
  expect messages(tab) == [two_numbers("Stage reading")] and tab.value("Stage reading") == "30.000"
  tab.click("Dismiss")
  entries = [("Stage reading", "58.952"), ("Target", "2400.125"), ("Placing", "1.250")]
  for (label, text) in entries { enter(tab, label, text) }

  expect messages(tab) == []
  tab.click("Bolting plan")
  expect tab.is_visible("58.952 mm")
    and tab.is_visible("2400.125 ps")
    and tab.is_visible("± 1.250 mm")
}

test "a German browser takes the proposed reading, or one with a comma that's clear" {
  (text, reading) = each(("58.952", "58.952"), ("58,95", "58.950"))
  tab = open_in("de")
  enter(tab, "Stage reading", text)
  expect tab.value("Stage reading") == reading and messages(tab) == []
}

// A browser that groups thousands with a point would take 1.250 for 1250.
test "every field takes any number as the page writes it, and refuses it once with a comma" {
  set_time_limit(5m)
  tab = open_in(each("de", "es", "pt-BR", "en"))
  var draws = random.new(5)
  fields = Field.all.map(it => (it.label, it.part, it.most.units))
  for (label, part, most) in fields + [("Own placing", "Mirror MR1", 5000)] {
    tab.click(part)
    number = Thousandths.units(1000 + draws.below(min(most, 999_999) - 999))
    enter(tab, label, number.text())
    expect messages(tab) == [] and tab.value(label) == number.text()
    enter(tab, label, (number + 0.001).text().replace(".", ","))
    expect messages(tab) == [two_numbers(label)] and tab.value(label) == number.text()
    tab.click("Dismiss")
  }
}

test "other entries are read as the browser's language has them" {
  set_time_limit(3m)
  is_german = each(true, false)
  tab = open_in(if is_german { "de" } else { "en" })
  for (text, german, english) in [
    ("−5.125", "-5.125", "-5.125"), (" +1.000 ", "1.000", "1.000"),
    ("５８.９５２", "58.952", "58.952"), ("٥٧.٩٥٢", "57.952", "57.952"), ("0,952", "0.952", ""),
    ("2400,125", "2400.125", ""), ("1,000.5", "", "1000.500"), ("58,95", "58.950", ""),
    ("1.000.000", "", ""), ("1.2345", "", ""),
  ] {
    (before, wanted) = (tab.value("Target"), if is_german { german } else { english })
    enter(tab, "Target", text)
    if wanted != "" {
      expect messages(tab) == [] and tab.value("Target") == wanted
      continue
    }

    expect messages(tab).size == 1 and messages(tab)[0].starts_with("Target has to be a number")
    expect tab.value("Target") == before
    tab.click("Dismiss")
  }
}

test "that's also so when a press on the table ends the entry" {
  set_time_limit(2m)
  tab = open_in("de")
  for text in ["7.125", "7,250"] {
    tab.click("Iris IR1")
    tab.type("Opening", text)
    drag(tab, "O16", "O16")
  }

  tab.click("Iris IR1")
  expect tab.value("Opening") == "7.125" and messages(tab) == [two_numbers("Opening")]
}
