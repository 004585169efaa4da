// What the whole page shows when the year ends before any allowance does.
import test_tabs { css, open_tab }

with test_tabs

test "the last ready-made lease goes as far as the year's end, and no further" {
  tab = open_tab("/")
  tab.click("Selective trawl")
  tab.click(css("#ladder li:last-child button"))
  expect tab.texts(css("#figures dd"))
    == ["£56,148", "26,736 kg", "£1,360,472", "745,339 kg", "777", "shared by all the boats"]
  expect tab.texts(css("#deal dt + dd")) == ["£364,875", "£93,007", "£271,868"]
  expect tab.texts(css("#verdict")) == ["The year ends first"]
  expect tab.count(css("#ladder li")) == 5
  expect tab.texts(css("#ladder li:last-child :is(.terms, small)")) == [
    "Lease 5,367 kg of cod, 63,531 kg of haddock, 62,388 kg of saithe, 14,684 kg of hake and 3,564 kg of monkfish",
    "209 more days, until the year ends",
  ]
  expect tab.texts(css("#advice strong")) == ["★ Selective trawl across all grounds"]
}
