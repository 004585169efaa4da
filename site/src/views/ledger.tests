import test_tabs { BrowserTab, css, open_tab }
import ../helpers { number_in }
import ../rules/made_up { on_offer }

with test_tabs

fn rows(tab: BrowserTab) -> List<Text> {
  tab.texts(css("#ledger tbody td")).chunks(7).map(row => row.join(" "))
}

test "the books show each allowance, what's been landed, and where the rest would go" {
  expect rows(open_tab("/")) == [
    "Cod 128,000 110,471 17,529 0 17,529 0",
    "Haddock 790,000 520,183 269,817 0 82,540 187,277",
    "Plaice 195,000 131,101 63,899 0 20,802 43,097",
    "Saithe 570,000 399,770 170,230 0 63,433 106,797",
    "Hake 220,000 168,105 51,895 0 26,674 25,221",
    "Monkfish 182,000 132,829 49,171 0 21,076 28,095",
  ]
}

test "no brush or lease gives back quota that's been used" {
  tab = open_tab("/")
  tab.type("Lease of cod", "5000")
  tab.click("Long Hole")
  expect rows(tab)[0] == "Cod 128,000 110,471 17,529 5,000 7,126 15,403"
  tab.type("Deepest band", "20")
  expect rows(tab)[0] == "Cod 128,000 110,471 17,529 5,000 0 22,529"
}

// A species' figures, wherever its row has been sorted to.
fn row_of(tab: BrowserTab, species: Species) -> List<Int> {
  row = "#ledger tbody tr:has(.species-{species.name})"
  tab.texts(css("{row} :is(.figure, td:nth-child(n + 3))")).map(cell => number_in(cell))
}

table original_and_landed(species: Species) -> (Int, Int) {
  :cod      => (128_000, 110_471)
  :haddock  => (790_000, 520_183)
  :plaice   => (195_000, 131_101)
  :saithe   => (570_000, 399_770)
  :hake     => (220_000, 168_105)
  :monkfish => (182_000, 132_829)
}

test "whatever is clicked and typed, each species' row balances, and only a revision changes its allowance" {
  set_time_limit(120s)
  tab = open_tab("/")
  for _ in 0..5 {
    tab.run_random_steps(10)
    for species in Species.all {
      [allowance, landed, remaining, leased, caught, uncaught] =
        row_of(tab, species) else panic("a row has six figures")
      (original, all_landed) = original_and_landed(species)
      expect (landed, remaining) == (all_landed, allowance - all_landed)
      expect landed <= allowance <= 2 * original
      revisions = tab.texts(css(".choice[aria-label^='Remove {species.label} revised']"))
      expect revisions
        == if allowance == original {
          []
        } else {
          ["{species.label} revised to {allowance.with_commas()} kg"]
        }

      expect remaining + leased == caught + uncaught
      expect 0 <= leased <= on_offer.kg(species)
    }
  }
}

const widest_figures = "/?haddock_allowance=1580000&haddock=150000"

// A cell hides what it has no room for, and so does a heading's text.
fn expect_books_whole(tab: BrowserTab, width: Int) {
  tab.resize(width, 800)
  is_cut = tab.overflows_horizontally(css("#ledger :is(:has(> table), td, th span, .figure)"))
  expect (width, is_cut) == (width, false)
}

test "the books show each allowance, heading and species whole" {
  set_time_limit(120s)
  tab = open_tab(each("/", widest_figures))
  for width in [320, 768, 770, 780, 844, 1440] { expect_books_whole(tab, width) }
}

// The widths on each side of a change of layout, where there's least room, and others between.
fn many_widths() -> List<Int> {
  var widths: List<Int> = [768, 769, 1055, 1056]
  for width in 320..=1500 by 20 { widths.push(width) }
  widths
}

fn are_inside(tab: BrowserTab, part: Str, cell: Str) -> Bool {
  cells = tab.bounding_boxes(css("#ledger {cell}:has({part})"))
  for at, box in tab.bounding_boxes(css("#ledger {cell} {part}")) {
    if box.x < cells[at].x or box.x + box.width > cells[at].x + cells[at].width { return false }
  }

  true
}

test "at any width, nothing in the books is cut off, with their widest figures, notes and headings" {
  set_time_limit(120s)
  kg = each(0, 9_999_999)
  amounts = Species.all.map(species => "{species.name}_allowance={kg}&{species.name}=9999999")
  tab = open_tab("/?{amounts.join("&")}")
  tab.type("Allowance of hake", "lots")

  // A heading has its place in the order beside it, when there are several.
  tab.key_down("shift")
  for column in 1..=7 { tab.click(css("#ledger th:nth-child({column}) button")) }
  tab.key_up("shift")

  for width in many_widths() {
    expect_books_whole(tab, width)
    expect (width, are_inside(tab, "input", "td")) == (width, true)

    // Cards have no row of headings.
    if width > 768 {
      expect (width, are_inside(tab, "span:first-child", "th")) == (width, true)
    }
  }
}
