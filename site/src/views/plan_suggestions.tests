import test_tabs { BrowserTab, css, open_tab, role }
import ../helpers { enter, number_in, open_sample_plan, plan_ending, plan_totals }
import ../rules/species { Species }

with test_tabs

fn leased(tab: BrowserTab) -> List<Int> {
  tab.texts(css("#ledger tbody td:nth-child(5)")).map(cell => number_in(cell))
}

test "a suggested plan finishes with nothing leased, and the same choices repeat it" {
  tab = open_tab("/")
  tab.click("Suggest a plan")
  expect plan_ending(tab)[0] == "The plan finishes" and leased(tab).sum() == 0
  expect number_in(plan_totals(tab)[0]) >= 665_541

  suggested = tab.address()
  enter(tab, "Days of Otter trawl at The Ridges", "50")
  enter(tab, "Days of Otter trawl at The Edge", "ten")
  expect tab.has_text(css("#plan"), "wasn't taken")
  tab.click("Suggest a plan")
  expect tab.address() == suggested and not tab.has_text(css("#plan"), "wasn't taken")
}

test "a suggested plan keeps the leases, and makes use of them" {
  tab = open_tab("/?cod=5000&saithe=100000")
  tab.click("Suggest a plan")
  expect plan_ending(tab)[0] == "The plan finishes" and leased(tab) == [5000, 0, 0, 100_000, 0, 0]
  expect number_in(tab.texts(css("#plan-catch tbody td"))[1]) > 17_529
}

test "suggested leases take the place of any others, and a kilogram less of any cuts the plan short" {
  set_time_limit(120s)
  tab = open_tab(each("/", "/?saithe=100000&cod=25000"))
  tab.click("Suggest a plan and leases")
  expect plan_ending(tab)[0] == "The plan finishes" and number_in(plan_totals(tab)[0]) >= 800_318
  expect leased(tab).sum() > 0
  for at, kg in leased(tab) {
    if kg == 0 { continue }
    species = Species.all[at]
    tab.click(role(:tab, species.label))
    tab.type("Lease in kilograms", "{kg - 1}")
    expect plan_ending(tab)[0] == "{species.label} runs out around 31 December"
    tab.type("Lease in kilograms", "{kg}")
  }
}

test "where no pair has five trips, both buttons say that they found nothing, and change nothing" {
  tab = open_sample_plan()
  tab.type("Lease of cod", "5000")
  tab.type("Last month", "1")
  tab.type("Deepest band", "0")
  before = tab.address()
  for (button, even) in [
    ("Suggest a plan", ""),
    ("Suggest a plan and leases", ", even with leases"),
  ] {
    tab.click(button)
    expect tab.texts(css("#suggestions p"))
      == ["Found no days worth sailing at your depths and months{even}. Nothing was changed."]
    expect tab.address() == before
    expect tab.texts(css(".choice"))
      == ["300 days planned", "0–19 m", "January", "5,000 kg of cod leased"]
  }

  tab.click("Remove January")
  expect tab.count(css("#suggestions p")) == 0
}

// Other plans would be close enough too, so this shows any change to the search.
test "each suggestion is the one that the page has always made" {
  (address, button, days, profit, leases) = each(
    ("/", "Suggest a plan", "463", "£670,195", [0; 6]),
    (
      "/",
      "Suggest a plan and leases",
      "747",
      "£804,531",
      [12_483, 148_913, 49_439, 0, 10_634, 39_791],
    ),
    ("/?plaice_allowance=132101", "Suggest a plan", "202", "£327,005", [0; 6]),
  )
  tab = open_tab(address)
  tab.click(button)
  expect plan_totals(tab)[..2] == [profit, days] and leased(tab) == leases
}
