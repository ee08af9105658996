// These go back and forth through the plans that a page has had.
import json
import random
import test_tabs { BrowserTab, css, open_tab }
import ../helpers/plans { with_grade }
import ../helpers/tabs {
  at_midway, at_village, card_titles, click_at, drag, on_last_chair, open_resort, open_run,
  saved_plan,
}

with test_tabs

fn shows_falcon(tab: BrowserTab) -> Bool { tab.texts(css(".lift-name")).has("Falcon") }

// Draws Falcon, and then restores the sample. It returns the plan that was replaced.
fn draw_and_replace(tab: BrowserTab) -> Plan {
  tab.click("Lift")
  drag(tab, [at_village, (4130, 1960)])
  own = saved_plan(tab)
  tab.click("Restore the sample resort")
  tab.click("Replace it")
  expect not shows_falcon(tab)
  own
}

test "Undo brings back a replaced resort after 150 more changes" {
  set_time_limit(8m)
  tab = open_resort()
  own = draw_and_replace(tab)
  click_at(tab, on_last_chair)
  for k in 0..150 {
    tab.type("Model", if k % 2 == 0 { "Double chair" } else { "Quad chair" })
  }

  for _ in 0..151 { tab.click("Undo") }
  expect saved_plan(tab) == own and shows_falcon(tab)
}

test "a run that's split counts as two, and as one again after Undo" {
  set_time_limit(2m)
  tab = open_resort()
  tab.click("Lift")
  drag(tab, [at_village, (3080, 2360)])
  expect tab.texts(css(".ability.green small"))[0] == "17 runs, 7 traps"
  tab.click("Undo")
  expect tab.texts(css(".ability.green small"))[0] == "16 runs, 7 traps"
}

test "another tab's plan replaces this one's, and can be undone from here" {
  set_time_limit(2m)
  (first, second) = (open_tab("/"), open_tab("/"))
  first.click("Clear the mountain")
  expect second.texts(css(".sign")) == ["Village"]
  second.click("Restore the sample resort")
  expect first.count(css(".sign")) == 21
  first.click("Undo")
  expect second.texts(css(".sign")) == ["Village"]
}

test "another tab's change is one more step, which is undone and redone in both" {
  set_time_limit(4m)
  first = open_resort()
  own = draw_and_replace(first)
  second = open_resort()
  open_run(second, at_midway, "Home Run")
  second.type("Grade", "Blue")
  open_run(first, at_midway, "Home Run")
  both = [first, second]
  expect both.all(tab => tab.value("Grade") == "blue")

  first.click("Undo")
  expect both.all(tab => tab.value("Grade") == "" and not shows_falcon(tab))
  first.click("Undo")
  expect both.all(tab => shows_falcon(tab)) and saved_plan(first) == own

  for _ in 0..2 { first.click("Redo") }
  expect both.all(tab => tab.value("Grade") == "blue" and not shows_falcon(tab))
  expect saved_plan(first) == with_grade(three_valleys(), "Home Run", :blue)
}

test "a saved plan that's cut short gives the sample with no notice, and is left as it was" {
  set_time_limit(2m)
  damaged = `{"pieces":[{"name":"Fo`
  tab = open_resort()
  tab.store(:local, "plan", damaged)
  tab.reload()
  expect tab.count(css(".sign")) == 21 and tab.count(css(".toast")) == 0
  expect tab.is_disabled("Undo") and tab.stored(:local, "plan") == damaged
}

// A plain model of Undo, with every plan that the page has had. It's at the last of `past`.
type Plans { past: List<Plan>, undone: List<Plan> = [] }

fn Plans.note(edit self, plan: Plan) {
  if plan == @past.last() { return }
  @past.push(plan)
  @undone.clear()
}

fn Plans.undo(edit self, tab: BrowserTab) {
  expect tab.is_disabled("Undo") == (@past.size == 1)
  tab.press("ctrl+z")
  if @past.size > 1 and @past.pop() is some(plan) { @undone.push(plan) }
}

fn Plans.redo(edit self, tab: BrowserTab) {
  expect tab.is_disabled("Redo") == @undone.is_empty()
  tab.press("ctrl+shift+z")
  if @undone.pop() is some(plan) { @past.push(plan) }
}

fn lone_lift(name: Str) -> Plan {
  Plan { pieces: [Piece { ..three_valleys().pieces[0], name }] }
}

test "whoever makes the changes, and however many, Undo goes back through them all" {
  set_time_limit(8m)
  tab = open_resort(saved: lone_lift("First"))
  var rng = random.new(1), model = Plans { past: [lone_lift("First")] }
  tab.click("Report")
  tab.click("First")
  while model.past.size < 200 {
    match rng.below(8) {
      0 => model.undo(tab)
      1 => model.redo(tab)
      2 | 3 => {
        tab.click("Running")
        model.note(saved_plan(tab))
      }
      else => {
        // The page hears this as another tab's change. The space gets even its own plan heard.
        plan = lone_lift("Lift {rng.below(6)}")
        tab.store(:local, "plan", json.encode(plan) + " ")
        model.note(plan)
      }
    }

    expect saved_plan(tab) == model.past.last()
  }

  while model.past.size > 1 {
    model.undo(tab)
    expect saved_plan(tab) == model.past.last()
    expect card_titles(tab) == [saved_plan(tab).pieces[0].name]
  }

  expect tab.is_disabled("Undo")
}
