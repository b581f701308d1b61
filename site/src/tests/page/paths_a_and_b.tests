// A and B stay on the paths that were chosen.
import test_tabs { BrowserTab, css, open_tab }
import ../helpers/page_steps {
  add_part, cautions, difference, drag, enter, open_example, open_file, remove_part, start_from,
}
import ../helpers/saved_plans { old_michelson, old_walk_off }

with test_tabs

const lost = "No light goes this way now"

// Its length or how it ends, and then its route.
fn path(tab: BrowserTab, side: Str) -> Text {
  tab.texts(css(".path.side-{side} > :not(.letter)")).join(", ")
}

fn offers(tab: BrowserTab) -> List<Text> { tab.texts(css(".advice button")) }

fn add_monitor(tab: BrowserTab, splitter: Str, detector: Str) {
  add_part(tab, "splitter", splitter)
  add_part(tab, "detector", detector)
}

type Pause = no_pause | reload | save_and_open | start_from_and_back

fn take_pause(tab: BrowserTab, pause: Pause) {
  match pause {
    :no_pause => {}
    :reload => tab.reload()
    :save_and_open => {
      tab.click("Save")
      start_from(tab, :blank)
      open_file(tab, tab.downloads()[0].body)
    }
    :start_from_and_back => {
      start_from(tab, :blank)
      tab.reload()
      go_back_to_replaced_plan(tab)
    }
  }
}

fn go_back_to_replaced_plan(tab: BrowserTab) {
  tab.click("Start from")
  tab.click(css(".replaced-plan"))
}

test "a path that's cut off goes through a splitter that's put in its way" {
  set_time_limit(2m)
  tab = open_tab("/")
  add_part(tab, "dump", "O19")
  add_monitor(tab, "O13", "L13")
  expect difference(tab) == "" and offers(tab) == []
  take_pause(tab, each(Pause.all))
  remove_part(tab, "Dump BD2")
  expect path(tab, "a") == "750.328 mm, IR1 › BS1 › BS3 › GL1 › MR4 › BS2 › PD1"
  expect difference(tab).starts_with("681.060 mm") and offers(tab) == ["Slide to 64.201 mm"]
}

test "a path that's cut off carries on when a splitter that it goes through is removed" {
  tab = open_tab("/")
  add_monitor(tab, "O13", "L13")
  add_part(tab, "dump", "O19")
  remove_part(tab, "Splitter BS3")
  remove_part(tab, "Dump BD2")
  expect path(tab, "a") == "739.827 mm, IR1 › BS1 › GL1 › MR4 › BS2 › PD1"
  expect difference(tab).starts_with("691.560 mm")
}

test "an arm that's cut off goes through a new splitter both ways" {
  tab = open_example(:michelson)
  add_part(tab, "dump", "J19")
  add_monitor(tab, "J15", "G15")
  remove_part(tab, "Dump BD1")
  expect path(tab, "b").ends_with("mm, BS1 › BS2 › ST1 › BS2 › BS1 › PD1")
  expect difference(tab).starts_with("300.082 mm") and offers(tab) == ["Slide to 24.959 mm"]
}

fn walk_off_with_monitor() -> BrowserTab {
  tab = open_example(:walk_off)
  add_monitor(tab, "N14", "K14")
  tab
}

fn expect_both_walk_off_paths(tab: BrowserTab) {
  expect tab.texts(css(".path small")) == ["BS1 › MR2 › PD2", "BS1 › BS2 › ST1 › MR1 › PD1"]
  expect difference(tab).starts_with("10.501 mm")
}

fn expect_removing_bs1_loses_a(tab: BrowserTab) {
  expect_both_walk_off_paths(tab)
  remove_part(tab, "Splitter BS1")
  expect path(tab, "a") == lost and path(tab, "b") == "585.658 mm, BS2 › ST1 › MR1 › PD1"
  expect difference(tab) == "" and offers(tab) == [] and tab.count(css(".compared.side-a")) == 0
  tab.click("Bolting plan")
  expect cautions(tab) == ["The two paths don't both reach a detector."]
  expect path(tab, "a") == lost and not tab.is_visible("As drawn")
  tab.click("Undo")
  expect tab.is_visible("As drawn")
  tab.click("Bench")
  expect_both_walk_off_paths(tab)
}

test "a path is lost with the splitter that it reflects off, and Undo brings both back" {
  expect_removing_bs1_loses_a(walk_off_with_monitor())
}

test "a path is lost while its splitter is out of the beam" {
  set_time_limit(2m)
  tab = walk_off_with_monitor()
  drag(tab, "N11", "Q11")
  expect path(tab, "a") == lost and difference(tab) == ""
  take_pause(tab, each(Pause.all))
  drag(tab, "Q11", "N11")
  expect_both_walk_off_paths(tab)
}

test "a new splitter doesn't take the place of one that had its name" {
  set_time_limit(2m)
  tab = walk_off_with_monitor()
  remove_part(tab, "Splitter BS1")
  take_pause(tab, each(Pause.all))
  add_monitor(tab, "N8", "K8")
  expect path(tab, "a") == lost and path(tab, "b") == "596.159 mm, BS1 › BS2 › ST1 › MR1 › PD1"
  expect difference(tab) == ""
  tab.click("Compare two that do")
  expect difference(tab) != ""
}

test "nor of one that had its hole too, until that branch is picked" {
  tab = walk_off_with_monitor()
  remove_part(tab, "Splitter BS1")
  add_part(tab, "splitter", "N11")
  expect path(tab, "a") == lost and difference(tab) == ""
  tab.click("Use BS1 › MR2 › PD2 as path A")
  expect_both_walk_off_paths(tab)
}

test "nor of one that was removed in another tab" {
  first = walk_off_with_monitor()
  second = open_tab("/")
  remove_part(first, "Splitter BS1")
  add_part(second, "splitter", "N11")
  expect path(first, "a") == lost and path(second, "a") == lost
}

// The stage's 45° mirror walks B off MR2, so that it never gets back to BS1.
test "the solver brings back a path that the stage has lost, through a new splitter" {
  set_time_limit(2m)
  tab = open_example(:michelson)
  tab.click("Stage ST1")
  tab.type("Carries", "45° mirror, to the left")
  add_part(tab, "mirror", "G24")
  tab.click("Turn back")
  expect difference(tab) != ""
  enter(tab, "Stage reading", "50")
  add_monitor(tab, "J15", "G15")
  expect path(tab, "b") == lost
  tab.click(css(".advice button"))
  expect path(tab, "b").ends_with("mm, BS1 › BS2 › ST1 › MR2 › ST1 › BS2 › BS1 › PD1")
}

type Source = file | browser | start_from

fn open_old_plan(saved: Str, source: Source) -> BrowserTab {
  tab = open_tab("/")
  match source {
    :file => open_file(tab, saved)
    :browser => {
      tab.store(:local, "plan", saved)
      tab.reload()
    }
    :start_from => {
      tab.store(:local, "replaced-plans", "[{saved}]")
      tab.reload()
      go_back_to_replaced_plan(tab)
    }
  }

  tab
}

test "an old plan opens with its two branches, and keeps them from its first step" {
  set_time_limit(2m)
  expect_removing_bs1_loses_a(open_old_plan(old_walk_off, each(Source.all)))
}

// The dump stops B before it comes back to the splitter.
test "an old plan's path that was cut off is lost until another is picked" {
  set_time_limit(2m)
  tab = open_old_plan(old_michelson, each(Source.all))
  remove_part(tab, "Dump BD1")
  expect path(tab, "a").ends_with("mm, BS1 › GL1 › MR1 › GL1 › BS1 › PD1")
  expect path(tab, "b") == lost and difference(tab) == ""
  tab.click("Compare two that do")
  expect difference(tab).starts_with("279.081 mm")
}

test "both paths can be lost for good, and the plan is still kept" {
  tab = open_example(:michelson)
  remove_part(tab, "Splitter BS1")
  tab.click("Swap")
  tab.reload()
  add_part(tab, "splitter", "J12")
  expect path(tab, "a") == lost and path(tab, "b") == lost
  tab.click("Use BS1 › ST1 › BS1 › PD1 as path A")
  expect path(tab, "a").ends_with("mm, BS1 › ST1 › BS1 › PD1") and path(tab, "b") == lost
}
