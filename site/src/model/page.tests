import random { Rng }
import test_tabs { BrowserTab, css, open_tab }
import ../helpers { Pointer, open_for }
import ../rules/species { Species, Weights }
import ../rules/trips { Gear, Ground, Pair, pairs }
import ./figures { figures }
import ./made_up_year { stop_with }
import ./marks { marks }
import ./performing { perform }
import ./pinned
import ./plain { PlainChoices }
import ./plan_figures { plan_figures, plan_marks }
import ./random_steps { one_of, random_plan_step, random_revision_step, random_step }
import ./steps { Step, after, choices_after, on_slider }

with test_tabs

// With no transitions, a label's room doesn't depend on how soon it's read.
fn open_still_page() -> BrowserTab {
  tab = open_tab("/")
  tab.set_reduced_motion(true)
  tab
}

// The selector is on both sides so that a failure names it.
fn expect_figures(tab: BrowserTab, choices: PlainChoices) {
  for (selector, texts) in figures(choices) + plan_figures(choices) {
    shown: List<Text> = tab.texts(css(selector)).map(text => text.trim())
    expect (selector, shown) == (selector, texts)
  }

  if on_slider(choices) is some(species) {
    expect tab.value("Lease in kilograms") == "{choices.leased.kg(species)}"
  }
}

fn expect_marks(tab: BrowserTab, choices: PlainChoices) {
  for (selector, name, value) in marks(choices) + plan_marks(choices) {
    expect (selector, tab.attribute(css(selector), name)) == (selector, some(value))
  }
}

// The address has all but the leasing panel's species.
fn expect_figures_from_address(tab: BrowserTab, choices: PlainChoices) {
  expect_figures(tab, PlainChoices { ..choices, panel: none })
}

// Draws so many steps, and takes those that the page has a control for. The figures are compared
// after each one, and the marks at the end. Gives the choices that it ends with.
fn walk(tab: BrowserTab, draw: fn(edit Rng) -> Step, seed: Int, draws: Int = 20) -> PlainChoices {
  var rng = random.new(seed), choices = PlainChoices {}
  for _ in 0..draws {
    step = draw(edit rng)
    choices = after(step, choices) else continue
    perform(tab, step)
    expect_figures(tab, choices)
  }

  expect_marks(tab, choices)
  choices
}

test "after each of many random steps, the page shows what the model works out" {
  set_time_limit(120s)
  tab = open_still_page()
  choices = walk(tab, random_step, each(1, 2, 3), draws: 25)
  tab.reload()
  expect_figures_from_address(tab, choices)
}

test "through random changes to a sailing plan, the whole page shows what the model works out" {
  set_time_limit(120s)
  tab = open_still_page()
  choices = walk(tab, random_plan_step, each(1, 2, 3, 4))
  for Pair { ground, gear } in pairs {
    expect tab.value("Days of {gear.label} at {ground.label}")
      == "{choices.planned[plain.place(ground, gear)]}"
  }

  tab.reload()
  expect_figures_from_address(tab, choices)
}

test "through random revisions the page shows what the model works out, and they leave no trace" {
  set_time_limit(120s)
  tab = open_still_page()
  var choices = walk(tab, random_revision_step, each(1, 2, 3, 4))
  expect_figures_from_address(open_tab(tab.address(), browser: "board"), choices)

  for at, species in Species.all {
    if choices.revised[at] is not none { perform(tab, :drop_revision(species)) }
  }

  choices.revised = [none; 6]
  expect_figures(tab, choices)
  expect_marks(tab, choices)
}

const undoable: List<Step> = [:suggest(false), :suggest(true), :start_over, :drop_plan]

test "through random presses and undos, each undo brings back the whole screen and its address" {
  set_time_limit(120s)
  var rng = random.new(each(1, 2, 3)), choices = PlainChoices {}, undos = 0
  var earlier = List<(PlainChoices, Text)>()
  tab = open_still_page()
  for _ in 0..40 {
    if rng.below(2) == 0 and earlier.pop() is some((before, screen)) {
      tab.click("Undo")
      expect tab.screen() == screen
      expect_figures(tab, before)
      (choices, undos) = (before, undos + 1)
      continue
    }

    step = if rng.below(3) == 0 {
      random_revision_step(edit rng)
    } else {
      one_of(edit rng, undoable)
    }

    next = after(step, choices) else continue
    is_change = PlainChoices { ..next, panel: choices.panel } != choices
    if undoable.has(step) {
      if is_change { earlier.push((choices, tab.screen())) }
    } else if is_change {
      earlier.clear()
    } else if step is not :species(_) {
      // Typing a number over itself changes it on the way, which the model doesn't follow.
      continue
    }

    perform(tab, step)
    choices = next
    expect tab.is_visible("Undo") == not earlier.is_empty()
  }

  expect undos >= 3
}

// One of each kind of press. Some of them put another species on the lease slider.
const presses: List<Step> = [
  :hint,
  :ready_made(1),
  :species(:plaice),
  :obstacle,
  :drop_lease(:cod),
  :column(8),
  :gear(:seine),
  :start_over,
  :ground(:long_hole),
  :tile(:sandwick_bay, none),
]

test "a weight that's still being typed is what the page shows, and what any press acts on" {
  set_time_limit(120s)
  pointer = each(Pointer.mouse, Pointer.finger)
  var rng = random.new(Int(pointer)), choices = PlainChoices {}
  tab = open_for(pointer, "/")
  tab.set_reduced_motion(true)
  for press in presses {
    kg = 1 + rng.below(999)
    tab.type("Lease in kilograms", "{kg}")
    choices = after(:lease(kg), choices) else panic("there's a catch, so there's a field")
    expect_figures(tab, choices)

    perform(tab, press, pointer: pointer)
    choices = after(press, choices) else panic("the page has this control")
    expect_figures(tab, choices)
  }
}

// Few brushes are slow enough to meet the year's end, so the walks seldom find one.
test "the year's end is shown as the model says, whether or not it takes a lease to reach it" {
  set_time_limit(120s)
  is_own_enough = each(false, true)
  var rng = random.new(each(1, 2))
  loop {
    band = rng.below(12)
    brush: List<Step> = [
      :ground(one_of(edit rng, Ground.all)),
      :gear(one_of(edit rng, Gear.all)),
      :bands(band, band),
    ]
    before = choices_after(brush)
    unaided = stop_with(before, Weights {}) else continue
    lease: Step = if is_own_enough { :lease(1 + rng.below(9999)) } else { :hint }
    leasing = after(lease, before) else continue
    reaches_the_end = stop_with(leasing, leasing.leased) is some(stop) and stop.run_out.is_empty()
    if not reaches_the_end or unaided.run_out.is_empty() != is_own_enough { continue }

    tab = open_still_page()
    for step in brush { perform(tab, step) }
    expect_figures(tab, before)
    perform(tab, lease)
    expect_figures(tab, leasing)
    expect_marks(tab, leasing)
    return
  }
}

fn expect_screen(steps: [Step]) {
  tab = open_still_page()
  for step in steps { perform(tab, step) }
  expect_figures(tab, choices_after(steps))
  expect_marks(tab, choices_after(steps))
}

test "the model works out the figures that the other page tests pin, for brushes" {
  set_time_limit(120s)
  expect_screen(pinned.brushes[each(0..pinned.brushes.size)])
}

test "the model works out the figures that the other page tests pin, for leases" {
  set_time_limit(120s)
  expect_screen(pinned.leases[each(0..pinned.leases.size)])
}

test "the model works out the figures that the other page tests pin, for revisions" {
  set_time_limit(120s)
  expect_screen(pinned.revisions[each(0..pinned.revisions.size)])
}

test "the model works out the figures that the other page tests pin, for plans" {
  set_time_limit(120s)
  expect_screen(pinned.plans[each(0..pinned.plans.size)])
}

// For working out a page test's figures, with no browser. README.md has the command.
fn worked_out(steps: [Step], selector: Str) -> List<Text> {
  choices = choices_after(steps)
  printed = (figures(choices) + plan_figures(choices))
    .filter(figure => figure.0.contains(selector))
    .flat_map(figure => figure.1)
  printed + (marks(choices) + plan_marks(choices))
    .filter(mark => mark.0.contains(selector))
    .map(mark => mark.2)
}

expect worked_out([:ground(:long_hole)], "#summary")
  == ["Hake runs out first, leaving £750,879 uncaught"]
