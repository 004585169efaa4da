import test_tabs { css, open_tab }

with test_tabs

test "the hint's lease can be tried and dropped" {
  tab = open_tab("/")
  suggestion = "Leasing 16,575 kg of cod for £48,068 would unlock £442,841 of fish."
  expect tab.texts(css("#hint p")) == [suggestion]
  tab.click("Try it")
  expect tab.texts(css("#hint p")) == ["Your leases cost £48,068, and unlock £442,841 of fish."]
  expect tab.texts(css("#summary")) == ["Hake runs out first, leaving £312,006 uncaught"]
  tab.click("Drop them")
  expect tab.texts(css("#hint p")) == [suggestion]
}

test "the hint follows the brush, and comes back after a way that has no catch" {
  tab = open_tab("/")
  tab.click("Long Hole")
  tab.type("Deepest band", "20")
  expect tab.count(css("#hint")) == 0
  tab.click("Remove 0–39 m")
  expect tab.texts(css("#hint p"))
    == ["Leasing 50,000 kg of hake for £85,000 would unlock £400,782 of fish."]
}
