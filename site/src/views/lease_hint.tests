import test_tabs { css, open_tab }

with test_tabs

test "the hint's lease can be tried and dropped" {
  tab = open_tab("/")
  suggestion = "Leasing 16,575 kg of cod for £48,068 would unlock £442,841 of fish."
  expect tab.texts(css("#hint p")) == [suggestion]
  tab.click("Try it")
  expect tab.texts(css("#hint p")) == ["Your leases cost £48,068, and unlock £442,841 of fish."]
  expect tab.texts(css("#summary")) == ["Hake runs out first, leaving £312,006 uncaught"]
  tab.click("Drop them")
  expect tab.texts(css("#hint p")) == [suggestion]
}

test "the hint follows the brush, and comes back after a way that has no catch" {
  tab = open_tab("/")
  tab.click("Long Hole")
  tab.type("Deepest band", "20")
  expect tab.count(css("#hint")) == 0
  tab.click("Remove 0–39 m")
  expect tab.texts(css("#hint p"))
    == ["Leasing 50,000 kg of hake for £85,000 would unlock £400,782 of fish."]
}

test "the hint doesn't promise fish that there's no time to land" {
  tab = open_tab("/")
  for choice in ["North Reef", "Selective trawl"] { tab.click(choice) }
  tab.type("Deepest band", "80")

  // The boats' own cod lasts for 1,054 days at sea, and the year has room for only 777.
  expect tab.has_text(css("#hint p"), "but too late for any of it to be landed.")
  expect tab.has_text(css("#leasing .caution"), "no lease would add to this year's catch")
}

test "the hint says so when only a part of a lease's fish would be too late" {
  tab = open_tab("/")
  for choice in ["Seine", "Fair Bank", "The Edge", css("#ladder li:nth-child(2) button")] {
    tab.click(choice)
  }

  expect tab.has_text(css("#hint p"), "but too late for all of it to be landed.")
}
