import test_tabs { BrowserTab, css, open_tab }
import ../rules/made_up { books, on_offer }

with test_tabs

fn line(tab: BrowserTab, species: Species, part: Str) -> Text? {
  tab.attribute(css("#year .species-{species.name} .{part}"), "d")
}

// 1 September is 33.7% of the way across, and 9 October is 54.35%.
test "cod's line reaches zero on the day that the boats stop, and the others level off" {
  tab = open_tab("/")
  expect line(tab, :cod, "so-far") == "M0 44.13L16.85 31.62L33.7 22.82"
  expect line(tab, :cod, "ahead") == "M33.7 22.82L33.7 22.82L54.35 0"
  expect line(tab, :haddock, "ahead") == "M33.7 56.92L33.7 56.92L54.35 39.51"
  expect line(tab, :haddock, "idle") == "M54.35 39.51L100 39.51"
  expect tab.texts(css(".tied-up")) == ["Tied up for 84 days"]
  expect tab.attribute(css(".tied-up"), "style") == "left: 54.35%;"
  expect tab.attribute(css("#year .name.species-cod"), "style") == "bottom: 0%;"
}

test "a brush moves the lines ahead, and never the past" {
  tab = open_tab("/")
  tab.click("Long Hole")
  expect line(tab, :cod, "so-far") == "M0 44.13L16.85 31.62L33.7 22.82"
  expect line(tab, :cod, "ahead") == "M33.7 22.82L33.7 22.82L50.54 13.55"
}

test "a slow way of fishing goes on to the year's end, and the boats are never tied up" {
  tab = open_tab("/")
  for choice in ["North Reef", "Selective trawl"] { tab.click(choice) }
  tab.type("Deepest band", "80")
  expect tab.texts(css("#stop")) == ["Fishing like this, the boats stop on 31 December."]
  expect tab.count(css(".tied-up, .stops")) == 0
  expect tab.attribute(css("#year .plot"), "aria-label")
    == "Each allowance falls until the year ends"
}

test "with the original allowances, every line fits under 60%, even with all that's on offer" {
  for species in Species.all {
    at_first = timeline.so_far(books, species, first_month)[0].kg
    most = max(at_first, books.remaining.kg(species) + on_offer.kg(species))
    expect up(most, books.allowance.kg(species), 60) <= 100.0
  }
}

// Of 256,000 kg of cod, 145,529 remain, which is 56.85%. Of 128,000, 26.48% was left on 1 July.
test "the chart grows to hold a raised allowance, and its lines are shares of that" {
  tab = open_tab("/?cod_allowance=256000")
  expect tab.texts(css("#year .level")) == ["0%", "20%", "40%", "60%", "80%"]
  expect line(tab, :cod, "so-far") == "M0 79.05L16.85 74.36L33.7 71.06"
  tab.click("Start over")
  expect tab.texts(css("#year .level")) == ["0%", "20%", "40%", "60%"]
}

test "the names stay beside the chart when five lines end near its top" {
  doubled = Species.all[1..].map(species => "{species.name}_allowance=9999999")
  tab = open_tab("/?cod_allowance=0&{doubled.join("&")}")
  expect Species.all.map(
    species => tab.attribute(css("#year .name.species-{species.name}"), "style") else ""
  ) == [0, 100, 92, 84, 68, 76].map(height => "bottom: {height}%;")
}
