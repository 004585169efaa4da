import random
import test_tabs { BrowserTab, css, open_tab, role }
import ../helpers { Pointer, enter, open_for, open_on_phone }

with test_tabs

fn deal(tab: BrowserTab) -> List<Text> { tab.texts(css("#deal dt + dd")) }

test "the offer is for the species that runs out, and says how much of it would help" {
  tab = open_tab("/")
  expect tab.texts(css("#offer")) == [
    "25,000 kg is on offer at £2.90 a kilogram. The boats could use 16,575 kg before hake stops them.",
  ]
  tab.click("Long Hole")
  expect tab.texts(css("#offer")) == [
    "50,000 kg is on offer at £1.70 a kilogram. Even with all of it, hake still runs out first.",
  ]
  expect tab.count(css(".unused")) == 0
}

// The top of the chart is £442,841. The useful 16,575 kg cost £48,068, and all 25,000 cost £72,500.
test "the chart's landings level off where hake runs out, and its cost goes on rising" {
  tab = open_tab("/")
  expect tab.attribute(css("path.landings"), "d") == "M0 0L66.3 100L100 100"
  expect tab.attribute(css("path.cost"), "d") == "M0 0L66.3 10.85L100 16.37"
  expect tab.attribute(css(".unused"), "style") == "left: 66.3%;"
  enter(tab, "Lease in kilograms", "5000")
  expect tab.attribute(css(".chosen"), "style") == "left: 20%;"
  expect tab.attribute(css(".chosen .solid"), "style") == "bottom: 30.17%;"
  expect tab.attribute(css(".chosen .cost"), "style") == "bottom: 3.27%;"
  expect tab.texts(css("#lease-chart .top")) == ["£443k"]
}

test "the slider leases cod, and the whole page follows" {
  tab = open_tab("/")
  tab.type("Lease of cod", "5000")
  expect tab.texts(css("#deal dd")) == [
    "£133,593",
    "66,191 kg in 70 more days",
    "£14,500",
    "for 5,000 kg in all",
    "£119,093",
    "before fuel and crew",
  ]
  expect tab.value("Lease in kilograms") == "5000"
  expect tab.texts(css("#stop"))
    == ["Fishing like this with your leases, the boats stop around 20 October."]
  expect tab.texts(css("#figures dt + dd")) == ["£581,900", "£601,943", "315"]
  expect tab.texts(css(".tile[aria-pressed=true] strong")) == ["£582k"]
  expect tab.attribute(css("#year .species-cod .ahead"), "d") == "M33.7 22.82L33.7 29.33L60.33 0"
}

test "a lease is held to what's on offer, and the part that goes unused is still paid for" {
  tab = open_tab("/")
  enter(tab, "Lease in kilograms", "999999999")
  expect tab.value("Lease in kilograms") == "25000"
  expect deal(tab) == ["£442,841", "£72,500", "£370,341"]
  expect tab.texts(css("#verdict")) == ["Hake runs out first"]
  expect tab.texts(css("#leasing h2")) == ["What would leasing more cod unlock?"]
}

test "a weight over the offer stays in the field until it's entered, so it can be corrected" {
  tab = open_tab("/")
  tab.type("Lease in kilograms", "30000")
  expect tab.texts(css(".choice")) == ["25,000 kg of cod leased"]
  expect tab.value("Lease in kilograms") == "30000"
  tab.press("backspace")
  expect tab.texts(css(".choice")) == ["3,000 kg of cod leased"]
}

test "words are no lease, and a negative weight is none at all" {
  tab = open_tab("/")
  enter(tab, "Lease in kilograms", "5000")
  enter(tab, "Lease in kilograms", "lots")
  expect deal(tab) == ["£133,593", "£14,500", "£119,093"]
  enter(tab, "Lease in kilograms", "-40")
  expect deal(tab) == ["£0", "£0", "£0"]
}

test "a weight may have commas, but a fraction or twenty digits leaves the lease as it was" {
  tab = open_tab("/")
  for typed in ["5,000", "12.5", "99999999999999999999"] {
    enter(tab, "Lease in kilograms", typed)
    expect tab.texts(css(".choice")) == ["5,000 kg of cod leased"]
  }
}

test "a lease of cod is a loss on a ground where hake runs out" {
  tab = open_tab("/")
  enter(tab, "Lease in kilograms", "5000")
  tab.click("Long Hole")
  expect deal(tab) == ["£0", "£14,500", "−£14,500"]
  expect tab.value("Lease in kilograms") == "5000"
  tab.click("Go to hake")
  expect tab.value("Lease in kilograms") == "0"
}

test "a weight that's typed and left is for the species that it was typed for" {
  tab = open_tab("/")
  tab.type("Lease in kilograms", "5000")
  tab.click("Long Hole")
  expect deal(tab) == ["£0", "£14,500", "−£14,500"]
}

test "a weight that's typed and left by a finger on a chart isn't lost" {
  tab = open_for(:finger, "/")
  tab.type("Lease in kilograms", "5000")
  tab.tap(css(".by-depth .column:nth-child(9)"))
  expect tab.texts(css(".choice")) == ["160–179 m", "5,000 kg of cod leased"]
}

test "with a weight still in the field, the hint's button does what it says" {
  tab = open_tab("/")
  tab.type("Lease of cod", "5000")
  tab.type("Lease in kilograms", each("0", "700"))
  promised: List<Text> = if tab.is_visible("Drop them") { [] } else { ["16,575 kg of cod leased"] }
  tab.click(css("#hint button"))
  expect tab.texts(css(".choice")) == promised
}

fn shown(tab: BrowserTab) -> List<Text> { tab.texts(css("#leasing [aria-selected=true]")) }

test "one press goes to the species that stops the boats now, and the lease before it stays" {
  tab = open_tab("/")
  enter(tab, "Lease in kilograms", "25000")
  expect tab.texts(css("#obstacle p")) == ["Hake stops the boats now."]
  expect tab.texts(css("#figures dt + dd"))[2] == "477"
  expect shown(tab) == ["Cod"]

  tab.click("Go to hake")
  enter(tab, "Lease in kilograms", "5000")
  expect tab.texts(css(".choice")) == ["25,000 kg of cod leased", "5,000 kg of hake leased"]
  expect tab.texts(css("#verdict, #stop strong")) == ["Hake runs out first", "around 22 November"]
  expect tab.texts(css("#figures dt + dd"))[2] == "523"
  expect deal(tab)[1..] == ["£81,000", "£449,628"]
}

test "five species can be leased by hand, and what the year has no time for is left uncaught" {
  set_time_limit(120s)
  tab = open_tab("/")
  tab.click("Selective trawl")
  for (species, kilograms) in [
    ("Cod", "9069"), ("Haddock", "117432"), ("Saithe", "100000"), ("Hake", "25449"),
    ("Monkfish", "12091"),
  ] {
    tab.click(role(:tab, species))
    enter(tab, "Lease in kilograms", kilograms)
  }

  expect tab.texts(css("#figures dd"))[2..5] == ["£1,360,472", "745,339 kg", "777"]
  expect deal(tab) == ["£364,875", "£167,930", "£196,945"]
  expect tab.texts(css("#ledger tbody td:last-child"))
    == ["3,703", "53,902", "26,731", "37,613", "10,766", "8,528"]
  expect tab.has_text(
    css("#advice"),
    "★ Selective trawl across all grounds leaves the least uncaught: £263,508.",
  )
}

test "each species has its own slider, up to its own offer" {
  tab = open_tab("/")
  for species in Species.all {
    tab.click(role(:tab, species.label))
    tab.press_in("Lease of {species.name}", "end")
  }

  expect tab.texts(css("#ledger tbody td:nth-child(5)"))
    == ["25,000", "150,000", "50,000", "100,000", "50,000", "40,000"]
}

test "the panel follows the brush until a species is chosen or a lease is set, or the page starts over" {
  tab = open_tab("/")
  tab.click("Long Hole")
  expect shown(tab) == ["Hake"]
  match each(0..4) {
    0 => tab.click(role(:tab, "Hake"))
    1 => tab.click("Try it")
    2 => tab.click(css("#ladder li:first-child button"))
    else => for kilograms in ["5000", "0"] { tab.type("Lease of hake", kilograms) }
  }

  tab.click("Remove Long Hole")
  tab.click("Sandwick Bay")
  expect shown(tab) == ["Hake"]

  tab.click("Start over")
  expect shown(tab) == ["Cod"]
  tab.click("Sandwick Bay")
  expect shown(tab) == ["Plaice"]
}

test "the slider stays where it is while another species comes to stop the boats" {
  tab = open_tab("/")
  tab.resize(each(390, 1440), 900)
  tab.type("Lease of cod", "100")
  before = tab.bounding_box("Lease of cod").y - tab.bounding_box(css("#leasing")).y
  tab.type("Lease of cod", "25000")
  expect tab.bounding_box("Lease of cod").y - tab.bounding_box(css("#leasing")).y == before
}

fn says_refused(tab: BrowserTab) -> Bool { tab.has_text(css(".amount:has(input)"), "wasn't taken") }

test "a weight with a space in it isn't taken, and the page says so until it's corrected" {
  tab = open_tab("/")
  tab.type("Lease in kilograms", "5 000")
  expect tab.count(css(".choice")) == 0
  expect says_refused(tab)
  tab.type("Lease in kilograms", "5000")
  expect not says_refused(tab)
  expect deal(tab)[2] == "£119,093"
}

const keys: List<Text> = [
  "1", "5", "0", "space", ",", ".", "-", "k", "backspace", "backspace", "enter",
]

test "after any key, the field has the lease, or the page says that it wasn't taken" {
  set_time_limit(120s)
  var rng = random.new(each(1, 2))
  tab = open_tab("/")
  for _ in 0..6 {
    enter(tab, "Lease in kilograms", "70")
    for _ in 0..5 {
      tab.press(keys[rng.below(keys.size)])
      text = tab.value("Lease in kilograms")
      leased = tab.texts(css("#ledger tbody td"))[4].replace(",", "").to_int()
      is_shown =
        text.trim().replace(",", "").to_float()?.clamp(0.0, 25_000.0) == leased.map(kg => F64(kg))
      expect (text, says_refused(tab) or is_shown) == (text, true)
      if text.parse_digits(10) is not none { expect (text, says_refused(tab)) == (text, false) }
    }
  }
}

test "a refusal is still there once the field is left, and goes when the lease is next set" {
  tab = open_tab("/")
  enter(tab, "Lease in kilograms", "700")
  tab.type("Lease in kilograms", "5")
  for key in ["space", "0"] { tab.press(key) }
  tab.click("Seine")
  expect tab.texts(css(".choice")) == ["Seine", "700 kg of cod leased"]
  expect tab.value("Lease in kilograms") == "700" and says_refused(tab)

  match each(0..3) {
    0 => tab.type("Lease of cod", "900")
    1 => tab.click(role(:tab, "Hake"))
    else => tab.click("Start over")
  }

  expect not says_refused(tab)
}

test "500 that's typed after a click or a tap in the middle of the field leases 500 kg" {
  pointer = each(Pointer.mouse, Pointer.finger)
  address = each("/", "/?cod=3000")
  tab = if pointer == :finger { open_on_phone(address) } else { open_tab(address) }
  pointer.press(tab, "Lease in kilograms")
  for key in ["5", "0", "0"] { tab.press(key) }
  expect tab.value("Lease in kilograms") == "500" and tab.address() == "/?cod=500"
  expect deal(tab)[1..] == ["£1,450", "£11,904"]
}
