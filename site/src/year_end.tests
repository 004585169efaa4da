// What the whole page shows when the year ends before any allowance does.
import test_tabs { css, open_tab }

with test_tabs

test "the last ready-made lease goes as far as the year's end, and no further" {
  tab = open_tab("/")
  tab.click("Selective trawl")
  tab.click(css("#ladder li:last-child button"))
  expect tab.texts(css("#figures dd"))
    == ["£56,148", "26,736 kg", "£1,360,472", "745,339 kg", "777", "shared by all the boats"]
  expect tab.texts(css("#deal dt + dd")) == ["£364,875", "£93,007", "£271,868"]
  expect tab.texts(css("#verdict")) == ["The year ends first"]
  expect tab.count(css("#ladder li")) == 5
  expect tab.texts(css("#ladder li:last-child :is(.terms, small)")) == [
    "Lease 5,367 kg of cod, 63,531 kg of haddock, 62,388 kg of saithe, 14,684 kg of hake and 3,564 kg of monkfish",
    "209 more days, until the year ends",
  ]
  expect tab.texts(css("#advice strong")) == ["★ Selective trawl across all grounds"]
}

test "if our own allowances last the year, no lease is suggested, and one that's taken is a loss" {
  tab = open_tab("/")
  for choice in ["North Reef", "Selective trawl"] { tab.click(choice) }
  tab.type("Deepest band", "80")
  expect tab.texts(css("#summary")) == ["The year ends first, leaving £648,863 uncaught"]
  expect tab.texts(css(".tile[aria-pressed=true] .species")) == ["Year ends first"]
  expect tab.texts(css("#figures dd"))[..5]
    == ["£648,863", "330,198 kg", "£517,980", "292,343 kg", "777"]
  expect tab.texts(css("#hint p, #ladder p"))
    == List.filled(2, "No lease would add to this year's catch.")
  expect tab.count(css("#hint button, #ladder li")) == 0
  expect tab.texts(css(".caution")).map(text => text.trim())
    == ["That's too few trips to plan a season on."]

  tab.type("Lease in kilograms", "5000")
  expect tab.texts(css("#deal dt + dd")) == ["£0", "£14,500", "−£14,500"]
  expect tab.texts(css("#summary")) == ["The year ends first, leaving £665,863 uncaught"]
  tab.click("Drop them")
  expect tab.texts(css("#summary")) == ["The year ends first, leaving £648,863 uncaught"]
}

test "cod that lasts exactly 777 days is named, and with a kilogram more the year ends first" {
  tab = open_tab("/")
  for choice in ["Fair Bank", "Gillnet"] { tab.click(choice) }
  tab.type("Lease in kilograms", "21654")
  expect tab.texts(css("#summary")) == ["Cod runs out first, leaving £596,852 uncaught"]
  expect tab.texts(css("#stop strong")) == ["around 31 December"]
  expect tab.texts(css("#figures dt + dd"))[2] == "777"
  expect tab.texts(css("#deal .lead dt + dd")) == ["£292,890"]

  tab.type("Lease in kilograms", "21655")
  expect tab.texts(css("#verdict")) == ["The year ends first"]
  expect tab.texts(css("#ledger tbody td"))[6] == "1"
}
