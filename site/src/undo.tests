import test_tabs { css, open_tab, role }
import ./helpers {
  enter, open_on_phone, open_sample_plan, plan_ending, plan_totals, sample_plan_with_lease, swipe,
}

with test_tabs

test "suggestions are undone one at a time, and one that changed nothing isn't counted" {
  set_time_limit(120s)
  tab = open_sample_plan()
  tab.type("Lease in kilograms", "3000")
  expect plan_ending(tab)[0] == "The plan finishes" and plan_totals(tab)[0] == "£419,664"
  expect not tab.is_visible("Undo")
  mine = tab.screen()

  tab.click("Suggest a plan")
  suggested = tab.screen()
  for button in ["Suggest a plan", "Suggest a plan and leases"] { tab.click(button) }
  expect tab.screen() != suggested

  tab.click("Undo")
  expect tab.screen() == suggested
  expect tab.texts(css(".choice"))[1..] == ["3,000 kg of cod leased"]
  tab.click("Undo")
  expect tab.screen() == mine
    and tab.address() == sample_plan_with_lease
    and not tab.is_visible("Undo")
}

test "starting over can be undone, and a phone has the button in sight" {
  set_time_limit(120s)
  width = each(320, 390)
  tab = open_on_phone(sample_plan_with_lease, width: width, height: 700)
  tab.tap("Seine")
  enter(tab, "Allowance of haddock", "700000")
  before = tab.screen()
  tab.tap("Start over")
  expect tab.address() == "/"

  button = tab.bounding_box("Undo")
  expect button.x >= 0.0 and button.x + button.width <= F64(width)
  expect button.y >= 0.0 and button.y + button.height <= 700.0
  tab.tap("Undo")
  expect tab.screen() == before
  expect tab.texts(css(".choice"))
    == ["300 days planned", "Haddock revised to 700,000 kg", "Seine", "3,000 kg of cod leased"]
  expect plan_ending(tab)[1] == "All the boats stop after 256 of the plan's 300 days."
  expect plan_totals(tab)[0] == "£356,953"

  // A second tap in the same place would do no harm.
  expect not button.overlaps(tab.bounding_box(css("#choices")))
  expect not button.overlaps(tab.bounding_box("Start over"))
}

test "removing the plan can be undone, until another change or a reload" {
  tab = open_tab(sample_plan_with_lease)
  tab.click("Remove 300 days planned")
  tab.click("Undo")
  expect tab.address() == sample_plan_with_lease

  tab.click("Remove 300 days planned")
  for _ in 0..2 {
    tab.click("Seine")
    expect not tab.is_visible("Undo")
  }

  tab.click("Start over")
  expect tab.is_visible("Undo")
  tab.reload()
  expect not tab.is_visible("Undo")
}

test "the leasing panel comes back to its species, or to following the brush" {
  tab = open_tab("/?gear=seine")
  is_chosen = each(false, true)
  if is_chosen { tab.click(role(:tab, "Hake")) }
  before = tab.screen()
  tab.click(each("Start over", "Suggest a plan and leases"))
  tab.click(role(:tab, "Saithe"))
  tab.click("Undo")
  expect tab.screen() == before

  tab.click("Sandwick Bay")
  expect tab.texts(css("#leasing [aria-selected=true]"))
    == [if is_chosen { "Hake" } else { "Plaice" }]
}

test "the list of trips comes back to its page" {
  tab = open_tab("/?gear=seine")
  tab.click(css("#trips button", text: "3"))
  before = tab.screen()
  for button in ["Start over", "Undo"] { tab.click(button) }
  expect tab.screen() == before
}

test "a refused number doesn't end the offer, and undoing clears its message" {
  tab = open_tab(sample_plan_with_lease)
  before = tab.screen()
  tab.click("Remove 300 days planned")
  tab.type(each("Lease in kilograms", "Days of Seine at Long Hole", "Allowance of cod"), "lots")
  expect tab.has_text(css("main"), "wasn't taken")
  tab.click("Undo")
  expect tab.screen() == before
}

test "scrolling from a slider or a chart doesn't end the offer" {
  set_time_limit(120s)
  tab = open_on_phone(sample_plan_with_lease)
  tab.tap("Start over")
  for target in ["Last month", css(".by-month .plot"), "Lease of cod"] {
    expect swipe(tab, target, 0.495, right: 30.0, up: 40.0) > 0.0
  }

  tab.tap("Undo")
  expect tab.address() == sample_plan_with_lease
}

test "undoing adds nothing to the history" {
  tab = open_tab("/?gear=gillnet")
  tab.visit(sample_plan_with_lease)
  for button in ["Start over", "Undo"] { tab.click(button) }
  tab.back()
  expect tab.address() == "/?gear=gillnet"
}

test "a drag that's given up still ends the offer, since the choices did change" {
  tab = open_tab(sample_plan_with_lease)
  tab.click("Start over")
  tab.hover(css(".by-month .column:nth-child(2)"))
  tab.pointer_down()
  tab.hover(css(".by-month .column:nth-child(4)"))
  expect tab.address() == "/?months=2-4"
  tab.press("escape")
  tab.pointer_up()
  expect tab.address() == "/" and not tab.is_visible("Undo")
}

test "the books keep their order through starting over and undoing" {
  tab = open_tab("/?cod=3000")
  tab.resize(1440, 900)
  for button in [css("#ledger th:nth-child(4) button"), "Start over", "Undo"] {
    tab.click(button)
    expect tab.texts(css("#ledger tbody td:first-child"))
      == ["Cod", "Monkfish", "Hake", "Plaice", "Saithe", "Haddock"]
  }

  expect tab.address() == "/?cod=3000"
}
