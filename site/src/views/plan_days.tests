import test_tabs { css, open_tab }
import ../helpers { enter, open_on_phone, open_sample_plan, planned_days }
import ../rules/trips

with test_tabs

test "each gear shows its days left and their cost, and all 24 pairs start at 0" {
  tab = open_tab("/")
  expect tab.texts(css(".gear-days header > *")) == [
    "Otter trawl, £1,400 a day", "0 of 240 days planned",
    "Selective trawl, £1,000 a day", "0 of 184 days planned",
    "Seine, £900 a day", "0 of 178 days planned",
    "Gillnet, £600 a day", "0 of 173 days planned",
  ]
  for pair in trips.pairs {
    expect tab.value("Days of {pair.gear.label} at {pair.ground.label}") == "0"
  }
}

test "days count as they're typed, and are moved to the nearest end with no other pair changed" {
  tab = open_sample_plan()
  tab.type("Days of Seine at Sandwick Bay", "500")
  expect planned_days(tab) == ["0", "100", "178", "100"]
  tab.press("enter")
  expect tab.value("Days of Seine at Sandwick Bay") == "78"
  expect tab.value("Days of Seine at Fair Bank") == "100"

  enter(tab, "Days of Seine at Long Hole", "1")
  expect tab.value("Days of Seine at Long Hole") == "0"
  enter(tab, "Days of Seine at Fair Bank", "-3")
  expect tab.value("Days of Seine at Fair Bank") == "0"
  expect planned_days(tab) == ["0", "100", "78", "100"]
}

test "what isn't a whole number leaves the days as they were, and the page says so until they're set" {
  tab = open_sample_plan()
  for typed in ["ten", "12.5", "", "5 0", "99999999999999999999"] {
    tab.type("Days of Seine at Fair Bank", typed)
    expect planned_days(tab) == ["0", "100", "100", "100"]
    expect tab.texts(css("#plan [role=alert]"))
      == ["That number for Fair Bank wasn't taken. Type whole days, such as 20."]
  }

  tab.click("Long Hole")
  expect tab.value("Days of Seine at Fair Bank") == "100"
    and tab.count(css("#plan [role=alert]")) == 1
  if each(false, true) {
    enter(tab, "Days of Seine at Fair Bank", "9")
  } else {
    tab.click("Start over")
  }

  expect tab.count(css("#plan [role=alert]")) == 0
}

test "the bar has the planned days as one choice, which goes without the others" {
  tab = open_sample_plan()
  expect tab.texts(css(".choice")) == ["300 days planned"]
  tab.type("Lease of cod", "5000")
  tab.click("Remove 300 days planned")
  expect tab.texts(css(".choice")) == ["5,000 kg of cod leased"]
  expect planned_days(tab) == ["0", "0", "0", "0"]
    and tab.value("Days of Seine at Fair Bank") == "0"
}

test "on a phone, the fields suit a finger, what's typed replaces the 0, and the bar shows the plan" {
  tab = open_on_phone("/", width: 340, height: 700)
  for field in tab.bounding_boxes(css("#plan input")) {
    expect field.width >= 44.0 and field.height >= 44.0
  }

  tab.tap("Days of Seine at Fair Bank")
  tab.press("5")
  expect tab.value("Days of Seine at Fair Bank") == "5"
  (chip, row) = (tab.bounding_box("Remove 5 days planned"), tab.bounding_box(css("#choices")))
  expect chip.x + chip.width <= row.x + row.width
  expect not tab.overflows_horizontally(css("html"))
}
