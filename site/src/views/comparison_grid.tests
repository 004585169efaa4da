import test_tabs { css, open_tab }

with test_tabs

test "every tile names the species that runs out, and values what's left" {
  tab = open_tab("/")
  expect tab.texts(css(".tile .species")).chunks(5).map(row => row.join(" ")) == [
    "Cod Cod Saithe Cod Cod",
    "Plaice Plaice Plaice Plaice Plaice",
    "Cod Cod Cod Cod Cod",
    "Haddock Cod Haddock Haddock Cod",
    "Hake Hake Hake Hake Hake",
    "Cod Cod Saithe Cod Cod",
    "Monkfish Monkfish Monkfish Hake Monkfish",
  ]
  expect tab.texts(css(".tile strong")).chunks(5).map(row => row.join(" ")) == [
    "£698k £666k £171k ★ £704k £895k",
    "£967k £969k £925k £978k £950k",
    "£1,011k £1,006k £834k £992k £1,072k",
    "£516k £587k £604k £584k £879k",
    "£751k £692k £677k £585k £890k",
    "£913k £890k £576k £935k £1,003k",
    "£702k £717k £668k £606k £809k",
  ]
}

test "a tile brushes its ground and gear, in place of those that were picked" {
  tab = open_tab("/")
  tab.click("Long Hole")
  tab.click("Gillnet")
  tab.click("Selective trawl across all grounds: Saithe runs out first, leaving £171,246")
  expect tab.texts(css("#figures dt + dd")) == ["£171,246", "£995,597", "568"]
  expect tab.attribute("Long Hole", "aria-pressed") == "false"
  expect tab.attribute("Selective trawl", "aria-pressed") == "true"

  // That's £171,246 out of £1,166,843.
  expect tab.attribute(css(".tile[aria-pressed=true] .hatched"), "style") == "width: 14.68%;"
}

test "the tiles follow the months, and mark those that have too few trips" {
  tab = open_tab("/")
  tab.type("Last month", "1")
  expect tab.count(css(".tile.thin")) == 20
  expect tab.count(css(".tile.blank")) == 3
  expect tab.has_text(css("#advice"), "All gear at Long Hole leaves the least uncaught: £418,355.")
  tab.click(css(".tile strong", text: "£418k ★"))
  expect tab.value("Last month") == "1"
}

test "the tiles follow the depths" {
  tab = open_tab("/")
  tab.type("Shallowest band", "160")
  expect tab.is_visible("Seine across all grounds: Hake runs out first, leaving £546,162")
}

test "with the cod used up no tile is starred, until a lease lets the boats land something" {
  tab = open_tab("/?cod_allowance=110471")
  expect tab.texts(css(".tile strong")) == List.filled(35, "£1,107k")
  expect tab.texts(css("#advice")) == ["None of the tiles that count would land any more fish."]

  tab.type("Lease in kilograms", "8000")
  expect tab.count(css(".tile"), showing: "★") == 1
  expect tab.texts(css("#advice"))
    == ["★ Selective trawl at Fair Bank leaves the least uncaught: £571,378."]

  tab.click("Start over")
  expect tab.texts(css("#advice"))
    == ["★ Selective trawl across all grounds leaves the least uncaught: £171,246."]
}

test "the page only says that no tile would land any more if some tile counts" {
  dashed = "Dashed tiles don't count, since they have too few trips."
  expect open_tab("/?months=1-1&cod_allowance=110471").texts(css("#advice"))
    == ["None of the tiles that count would land any more fish. {dashed}"]
  expect open_tab("/?months=1-1&depths=0-19").texts(css("#advice")) == [dashed]
}

test "one kilogram of cod is enough for a star" {
  tab = open_tab("/?cod_allowance=110472")
  expect tab.texts(css("#advice"))
    == ["★ Selective trawl at The Edge leaves the least uncaught: £1,106,956."]
  expect tab.texts(css("#summary")) == ["Cod runs out first, leaving £1,107,225 uncaught"]
}

test "four trips are too few for a tile and for its field in the plan, and five are enough" {
  tab = open_tab("/?months=3-4")
  (name, field, trips, marks) = each(
    ("Gillnet at Long Hole", "#trips-gillnet-long_hole", 4, 1),
    ("Otter trawl at Fair Bank", "#trips-otter_trawl-fair_bank", 5, 0),
  )
  tile = ".tile[aria-label^='{name}:'][data-tip$='From {trips} trips.']"
  expect tab.count(css(tile)) == 1 and tab.count(css("{tile}.thin")) == marks
  expect tab.count(css(field), showing: "Too few trips") == marks
  expect tab.count(css(".tile.thin")) == 7 and tab.count(css("#plan .thin")) == 7
}
