import test_tabs { BrowserTab, css, open_tab }

with test_tabs

fn rows(tab: BrowserTab) -> List<Text> {
  tab.texts(css("#ledger tbody td")).chunks(7).map(row => row.join(" "))
}

test "the books show each allowance, what's been landed, and where the rest would go" {
  expect rows(open_tab("/")) == [
    "Cod 128,000 110,471 17,529 0 17,529 0",
    "Haddock 790,000 520,183 269,817 0 82,540 187,277",
    "Plaice 195,000 131,101 63,899 0 20,802 43,097",
    "Saithe 570,000 399,770 170,230 0 63,433 106,797",
    "Hake 220,000 168,105 51,895 0 26,674 25,221",
    "Monkfish 182,000 132,829 49,171 0 21,076 28,095",
  ]
}

test "no brush or lease gives back quota that's been used" {
  tab = open_tab("/")
  tab.type("Lease of cod", "5000")
  tab.click("Long Hole")
  expect rows(tab)[0] == "Cod 128,000 110,471 17,529 5,000 7,126 15,403"
  tab.type("Deepest band", "20")
  expect rows(tab)[0] == "Cod 128,000 110,471 17,529 5,000 0 22,529"
}

fn figures(tab: BrowserTab, column: Int) -> List<Int> {
  cells = tab.texts(css("#ledger tbody td:nth-child({column})"))
  cells.map(cell => cell.replace(",", "").to_int() else panic("{cell} isn't a number")).sorted()
}

test "whatever is clicked and typed, the books stay as they were, and balance" {
  set_time_limit(120s)
  tab = open_tab("/")
  for _ in 0..5 {
    tab.run_random_steps(10)
    expect figures(tab, 3) == [110_471, 131_101, 132_829, 168_105, 399_770, 520_183]
    expect figures(tab, 4) == [17_529, 49_171, 51_895, 63_899, 170_230, 269_817]
    expect figures(tab, 4).sum() + figures(tab, 5).sum()
      == figures(tab, 6).sum() + figures(tab, 7).sum()
  }
}
