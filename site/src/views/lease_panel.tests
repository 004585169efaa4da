import test_tabs { BrowserTab, css, open_blank_tab, open_tab }

with test_tabs

fn lease(tab: BrowserTab, kilograms: Str) {
  tab.type("Lease in kilograms", kilograms)
  tab.press("enter")
}

fn deal(tab: BrowserTab) -> List<Text> { tab.texts(css("#deal dt + dd")) }

test "the offer is for the species that runs out, and says how much of it would help" {
  tab = open_tab("/")
  expect tab.texts(css("#offer")) == [
    "25,000 kg is on offer at £2.90 a kilogram. The boats could use 16,575 kg before hake stops them.",
  ]
  tab.click("Long Hole")
  expect tab.texts(css("#offer")) == [
    "50,000 kg is on offer at £1.70 a kilogram. Even with all of it, hake still runs out first.",
  ]
  expect tab.count(css(".unused")) == 0
}

// The top of the chart is £442,841. The useful 16,575 kg cost £48,068, and all 25,000 cost £72,500.
test "the chart's landings level off where hake runs out, and its cost goes on rising" {
  tab = open_tab("/")
  expect tab.attribute(css("path.landings"), "d") == "M0 0L66.3 100L100 100"
  expect tab.attribute(css("path.cost"), "d") == "M0 0L66.3 10.85L100 16.37"
  expect tab.attribute(css(".unused"), "style") == "left: 66.3%;"
  lease(tab, "5000")
  expect tab.attribute(css(".chosen"), "style") == "left: 20%;"
  expect tab.attribute(css(".chosen .solid"), "style") == "bottom: 30.17%;"
  expect tab.attribute(css(".chosen .cost"), "style") == "bottom: 3.27%;"
  expect tab.texts(css("#lease-chart .top")) == ["£443k"]
}

test "the slider leases cod, and the whole page follows" {
  tab = open_tab("/")
  tab.type("Lease of cod", "5000")
  expect tab.texts(css("#deal dd")) == [
    "£133,593",
    "66,191 kg in 70 more days",
    "£14,500",
    "for 5,000 kg in all",
    "£119,093",
    "before fuel and crew",
  ]
  expect tab.value("Lease in kilograms") == "5000"
  expect tab.texts(css("#stop"))
    == ["Fishing like this with your leases, the boats stop around 20 October."]
  expect tab.texts(css("#figures dt + dd")) == ["£581,900", "£601,943", "315"]
  expect tab.texts(css(".tile[aria-pressed=true] strong")) == ["£582k"]
  expect tab.attribute(css("#year .species-cod .ahead"), "d") == "M33.7 22.82L33.7 29.33L60.33 0"
}

test "a lease is held to what's on offer, and the part that goes unused is still paid for" {
  tab = open_tab("/")
  lease(tab, "999999999")
  expect tab.value("Lease in kilograms") == "25000"
  expect deal(tab) == ["£442,841", "£72,500", "£370,341"]
  expect tab.texts(css("#verdict")) == ["Hake runs out first"]
  expect tab.texts(css("#leasing h2")) == ["What would leasing more cod unlock?"]
}

test "a weight over the offer stays in the field until it's entered, so it can be corrected" {
  tab = open_tab("/")
  tab.type("Lease in kilograms", "30000")
  expect tab.texts(css(".choice")) == ["25,000 kg of cod leased"]
  expect tab.value("Lease in kilograms") == "30000"
  tab.press("backspace")
  expect tab.texts(css(".choice")) == ["3,000 kg of cod leased"]
}

test "words are no lease, and a negative weight is none at all" {
  tab = open_tab("/")
  lease(tab, "5000")
  lease(tab, "lots")
  expect deal(tab) == ["£133,593", "£14,500", "£119,093"]
  lease(tab, "-40")
  expect deal(tab) == ["£0", "£0", "£0"]
}

test "a weight may have commas, but a fraction or twenty digits leaves the lease as it was" {
  tab = open_tab("/")
  for typed in ["5,000", "12.5", "99999999999999999999"] {
    lease(tab, typed)
    expect tab.texts(css(".choice")) == ["5,000 kg of cod leased"]
  }
}

test "a lease of cod is a loss on a ground where hake runs out" {
  tab = open_tab("/")
  lease(tab, "5000")
  tab.click("Long Hole")
  expect deal(tab) == ["£0", "£14,500", "−£14,500"]
  expect tab.value("Lease in kilograms") == "0"
}

test "a weight that's typed and left is for the species that it was typed for" {
  tab = open_tab("/")
  tab.type("Lease in kilograms", "5000")
  tab.click("Long Hole")
  expect deal(tab) == ["£0", "£14,500", "−£14,500"]
}

test "a weight that's typed and left by a finger on a chart isn't lost" {
  tab = open_blank_tab()
  tab.add_touch_screen()
  tab.visit("/")
  tab.type("Lease in kilograms", "5000")
  tab.tap(css(".by-depth .column:nth-child(9)"))
  expect tab.texts(css(".choice")) == ["160–179 m", "5,000 kg of cod leased"]
}

test "with a weight still in the field, the hint's button does what it says" {
  tab = open_tab("/")
  tab.type("Lease of cod", "5000")
  tab.type("Lease in kilograms", each("0", "700"))
  promised: List<Text> = if tab.is_visible("Drop them") { [] } else { ["16,575 kg of cod leased"] }
  tab.click(css("#hint button"))
  expect tab.texts(css(".choice")) == promised
}
