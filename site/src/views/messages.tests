import test_tabs { BrowserTab, css, open_tab, role }
import ../helpers { sample_plan, sample_plan_with_lease }

with test_tabs

const lease = "That weight wasn't taken. Type whole kilograms, such as 5000."
const fair_bank = "That number for Fair Bank wasn't taken. Type whole days, such as 20."
const long_hole = "That number for Long Hole wasn't taken. Type whole days, such as 20."
const hake = "That allowance wasn't taken. Type whole kilograms, such as 220000."
const no_days = "Found no days worth sailing at your depths and months. Nothing was changed."

fn alerts(tab: BrowserTab) -> List<Text> { tab.texts(css("main [role=alert]")) }

fn refuse_four(tab: BrowserTab) {
  for field in [
    "Lease in kilograms",
    "Days of Seine at Long Hole",
    "Days of Seine at Fair Bank",
    "Allowance of hake",
  ] {
    tab.type(field, "lots")
  }
}

// Some presses in a row, and the messages that they leave.
const outcomes: List<(List<Text>, List<Text>)> = [
  (["Suggest a plan"], [lease, hake]),
  (["Suggest a plan and leases"], [hake]),
  (["Remove 300 days planned"], [lease, long_hole, hake]),
  (["Start over"], []),
  (["Suggest a plan", "Undo"], []),
]

test "a press clears the messages of the numbers that it sets, and leaves the others" {
  set_time_limit(120s)
  (buttons, left) = outcomes[each(0..outcomes.size)]
  tab = open_tab(sample_plan_with_lease)
  refuse_four(tab)
  expect alerts(tab) == [lease, fair_bank, long_hole, hake]
  expect tab.address() == sample_plan_with_lease

  for button in buttons { tab.click(button) }
  expect alerts(tab) == left
}

test "a lease's message goes with its field, and doesn't come back with it" {
  set_time_limit(120s)
  tab = open_tab("/?ground=long_hole")
  refuse_four(tab)
  if each(false, true) {
    for species in ["Cod", "Hake"] { tab.click(role(:tab, species)) }
  } else {
    tab.type("Deepest band", "20")
    tab.click("Remove 0–39 m")
  }

  expect tab.value("Lease of hake") == "0"
  expect alerts(tab) == [fair_bank, long_hole, hake]
}

test "a search that finds nothing clears no message, and undoing clears its own with the rest" {
  set_time_limit(120s)
  tab = open_tab("{sample_plan}&haddock_allowance=0")
  tab.click("Remove 300 days planned")
  refuse_four(tab)
  tab.click("Suggest a plan")
  expect alerts(tab) == [lease, no_days, fair_bank, long_hole, hake]
  tab.click("Undo")
  expect alerts(tab) == []
}

test "a search's message outlasts a change to the plan, but not a search that finds one" {
  set_time_limit(120s)
  tab = open_tab("/?haddock_allowance=0")
  tab.click("Suggest a plan")
  tab.type("Days of Seine at Fair Bank", "5")
  expect alerts(tab) == [no_days]
  tab.click("Suggest a plan and leases")
  expect alerts(tab) == []
}

// In some browsers a button doesn't take the focus, and nor does it when its click is only fired.
test "refused text goes with its message, even from a field that keeps the focus" {
  tab = open_tab("/?gear=seine")
  tab.type("Days of Seine at Long Hole", "lots")
  tab.fire_event("Start over", "click")
  expect alerts(tab) == [] and tab.value("Days of Seine at Long Hole") == "0"
}
