import test_tabs { BrowserTab, css, open_tab }
import ../helpers {
  enter, open_sample_plan, plan_ending, plan_totals, planned_days, sample_plan, sample_plan_totals,
}

with test_tabs

fn column(tab: BrowserTab, number: Int) -> List<Text> {
  tab.texts(css("#plan-catch tbody td:nth-child({number})"))
}

test "the page invites a start until there are some days" {
  tab = open_tab("/")
  expect tab.is_visible("No days are planned yet") and plan_totals(tab).is_empty()
  enter(tab, "Days of Seine at Fair Bank", "1")
  expect not tab.is_visible("No days are planned yet")
  expect plan_ending(tab) == ["The plan finishes", "It takes 1 day."]
}

test "the sample plan finishes, whichever grounds and gear are brushed, and the headline stays" {
  tab = open_sample_plan()
  expect plan_ending(tab) == ["The plan finishes", "It takes 300 days."]
  expect column(tab, 2) == ["9,030", "210,650", "19,636", "51,645", "24,221", "35,793"]
  expect column(tab, 3) == ["8,499", "59,167", "44,263", "118,585", "27,674", "13,378"]
  expect plan_totals(tab) == sample_plan_totals
  expect tab.texts(css("#summary")) == ["Cod runs out first, leaving £698,493 uncaught"]

  // Haddock's 269,817 kg is the longest bar.
  expect tab.attribute(css("#plan-catch .species-haddock .solid"), "style") == "width: 78.07%;"
  expect tab.attribute(css("#plan-catch .species-cod .hatched"), "style") == "width: 3.15%;"

  before = tab.texts(css("#plan"))
  for choice in ["North Reef", "Otter trawl"] { tab.click(choice) }
  expect tab.texts(css("#plan")) == before
}

test "a plan that's cut short says what it lacks, and one press leases that" {
  tab = open_sample_plan()
  enter(tab, "Days of Otter trawl at The Ridges", "50")
  expect plan_ending(tab)
    == ["Cod runs out around 7 December", "All the boats stop after 280 of the plan's 350 days."]
  expect tab.texts(css("#lack p")) == ["The plan lacks 4,334 kg of cod."]
  expect column(tab, 2) == ["17,529", "191,165", "20,461", "47,060", "19,947", "30,081"]
  expect plan_totals(tab)[..2] + plan_totals(tab)[3..]
    == ["£381,506", "280", "£638,071", "£256,565", "£0"]

  tab.click("Lease it for £12,569")
  expect tab.texts(css(".choice")) == ["350 days planned", "4,334 kg of cod leased"]
  expect plan_ending(tab)
    == ["The plan finishes", "It takes 350 days, and uses up the cod exactly."]
  expect (plan_totals(tab)[0], plan_totals(tab)[5]) == ("£463,272", "£12,569")
  expect tab.count(css("#lack")) == 0

  tab.type("Lease in kilograms", "4333")
  expect plan_ending(tab)
    == ["Cod runs out around 31 December", "All the boats stop after 349 of the plan's 350 days."]
  expect plan_totals(tab)[0] == "£463,247"

  // The last kilogram takes the cost from £12,566 to £12,569.
  tab.click("Lease it for £3")
  expect tab.value("Lease in kilograms") == "4334"
}

test "there's no button for what isn't all on offer" {
  tab = open_tab("/")
  enter(tab, "Days of Otter trawl at The Ridges", "240")
  expect tab.has_text(css("#lack"), "Not all of that is still on offer.")
  expect tab.count(css("#lack button")) == 0
}

test "too many days count as those that are left, and a word leaves the figures as they were" {
  tab = open_sample_plan()
  for typed in ["500", "ten"] {
    enter(tab, "Days of Seine at Sandwick Bay", typed)
    expect planned_days(tab) == ["0", "100", "178", "100"]
    expect plan_ending(tab) == [
      "Plaice runs out around 5 December",
      "All the boats stop after 296 of the plan's 378 days.",
    ]
    expect tab.texts(css("#lack p")) == ["The plan lacks 17,486 kg of plaice."]
    expect plan_totals(tab)[0] == "£424,223"
    expect tab.has_text(css("#plan"), "wasn't taken") == (typed == "ten")
  }
}

test "a pair with no trips keeps its days and doesn't count, and the figures follow the brush" {
  tab = open_sample_plan()
  tab.type("Deepest band", "80")
  expect tab.texts(css("#trips-gillnet-the_edge")) == ["No trips"]
  expect tab.texts(css(".uncounted")) == [
    "Gillnet at The Edge doesn't count, since it has no trips at your depths and months. It keeps its 100 days.",
  ]
  expect tab.value("Days of Gillnet at The Edge") == "100" and planned_days(tab)[3] == "100"
  expect plan_ending(tab) == ["The plan finishes", "It takes 200 days."]
  expect plan_totals(tab)[..2] + plan_totals(tab)[3..5]
    == ["£192,056", "200", "£382,056", "£190,000"]

  tab.click("Remove 0–99 m")
  expect plan_totals(tab) == sample_plan_totals and tab.count(css(".uncounted")) == 0
  tab.type("First month", "5")
  expect plan_totals(tab)[0] == "£451,754"
}

test "a pair whose one trip caught nothing is marked, and its days still cost" {
  tab = open_tab("/")
  for end in ["First month", "Last month"] { tab.type(end, "4") }
  enter(tab, "Days of Seine at North Reef", "20")
  expect tab.texts(css("#trips-seine-north_reef")) == ["Too few trips"]
  expect plan_ending(tab) == ["The plan finishes", "It takes 20 days."]
  expect column(tab, 2) == ["0", "0", "0", "0", "0", "0"]
  expect plan_totals(tab) == ["−£18,000", "20", "£1,166,843", "£0", "£18,000", "£0"]
  expect tab.texts(css(".planned"))[2] == "20 of 178 days planned"
}

test "a plan that needs two species that are used up never sails, until one press leases both" {
  tab = open_tab("/?cod_allowance=0&hake_allowance=0&seine_at_fair_bank=100")
  expect plan_ending(tab) == [
    "Cod and hake run out around 1 September",
    "All the boats stop after 0 of the plan's 100 days.",
  ]
  expect tab.texts(css("#lack p")) == ["The plan lacks 4,216 kg of cod and 1,600 kg of hake."]

  tab.click("Lease it for £14,946")
  expect plan_ending(tab)
    == ["The plan finishes", "It takes 100 days, and uses up the cod and hake exactly."]
  expect plan_totals(tab)[0] == "£118,436"
}

test "the catch stays sorted through a suggestion, but not through an undo or an empty plan" {
  tab = open_tab(sample_plan)
  unsorted = column(tab, 1)
  tab.click(css("#plan-catch th:nth-child(2) button"))
  tab.click("Suggest a plan")
  expect column(tab, 1) != unsorted
  if each(false, true) {
    tab.click("Undo")
  } else {
    for button in ["Remove 463 days planned", "Suggest a plan"] { tab.click(button) }
  }

  expect column(tab, 1) == unsorted
}
