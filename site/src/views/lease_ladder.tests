import test_tabs { css, open_tab }

with test_tabs

fn step(number: Int) -> Text { css("#ladder li:nth-child({number}) button") }

test "each step leases past one more species, until the cod on offer is gone" {
  tab = open_tab("/")
  expect tab.texts(css("#ladder .terms")) == [
    "Lease 16,575 kg of cod",
    "Lease 23,366 kg of cod and 10,335 kg of hake",
    "Lease 25,000 kg of cod, 12,822 kg of hake and 1,966 kg of monkfish",
  ]
  expect tab.texts(css("#ladder strong")) == ["£394,773", "£538,965", "£570,725"]
  expect tab.texts(css("#ladder button small")) == [
    "232 more days, until hake runs out around 14 November",
    "328 more days, until monkfish runs out around 29 November",
    "350 more days, until cod runs out around 3 December",
  ]
}

test "a step does what it says, replaces the step before, and is undone by a second press" {
  tab = open_tab("/")
  tab.click(step(3))
  tab.click(step(2))
  expect tab.texts(css("#verdict")) == ["Monkfish runs out first"]
  expect tab.texts(css("#deal dt + dd")) == ["£624,296", "£85,331", "£538,965"]
  expect tab.value("Lease in kilograms") == "23366"
  tab.click(step(2))
  expect tab.texts(css("#deal dt + dd")) == ["£0", "£0", "£0"]
}

test "the slider changes only its own species' lease" {
  tab = open_tab("/")
  tab.click(step(2))
  tab.type("Lease of cod", "0")
  expect tab.texts(css("#deal dt + dd")) == ["£0", "£17,570", "−£17,570"]
  expect tab.has_text(css("#offer"), "could use 23,366 kg before monkfish stops them")
}

test "the steps end with the one that reaches the year's end" {
  tab = open_tab("/")
  for choice in ["Seine", "Fair Bank", "The Edge"] { tab.click(choice) }
  expect tab.count(css("#ladder li")) == 2
  expect tab.has_text(step(2), "until the year ends")
}

// The 951 kg of cod that this step leases last exactly as long as all the hake that's on offer.
test "species that run out together are named together, wherever they're named" {
  tab = open_tab("/")
  for choice in ["Long Hole", "Gillnet"] { tab.click(choice) }
  tab.type("Last month", "5")
  tab.click(step(2))
  expect tab.texts(css("#verdict")) == ["Cod and hake run out together"]
  expect tab.has_text(css("#summary"), "Cod and hake run out together")
  expect tab.has_text(step(2), "until cod and hake run out around")
  expect tab.texts(css(".tile[aria-pressed=true] .species")) == ["Cod and hake"]
  expect tab.attribute(css("#year .plot"), "aria-label")
    == "Each allowance falls until cod and hake run out"
  expect tab.count(css("#year .stops")) == 2
  expect tab.has_text(css("#offer"), "could use 50,000 kg before cod and hake stop them.")
}
