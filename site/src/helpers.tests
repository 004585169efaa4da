// What the page tests share: how to open the page, use it and read it.
import test_tabs { BrowserTab, css, open_blank_tab, open_tab }

with test_tabs

pub type Pointer = mouse | finger

// A finger gets a touch screen, which has to be there before the page loads.
pub fn open_for(pointer: Pointer, address: Str) -> BrowserTab {
  tab = open_blank_tab()
  if pointer == :finger { tab.add_touch_screen() }
  tab.visit(address)
  tab
}

pub fn open_on_phone(address: Str, width: Int = 390, height: Int = 800) -> BrowserTab {
  tab = open_for(:finger, address)
  tab.resize(width, height)
  tab
}

pub fn Pointer.press(self, tab: BrowserTab, target: Str) {
  if self == :finger { tab.tap(target) } else { tab.click(target) }
}

// Puts a finger that share of the way along the target, and moves it. Gives how far the page
// scrolled.
pub fn swipe(tab: BrowserTab, target: Str, along: F64, right: F64 = 0.0, up: F64 = 0.0) -> F64 {
  box = tab.bounding_box(target)
  (x, y) = (box.width * along, box.height / 2.0)
  tab.finger_down(target, x, y)
  before = top_of_page(tab)
  if right != 0.0 or up != 0.0 { tab.finger_move(target, x + right, y - up) }
  tab.finger_up()
  before - top_of_page(tab)
}

fn top_of_page(tab: BrowserTab) -> F64 { tab.bounding_box(css("h1")).y }

// Types over the field that has this label, and presses Enter.
pub fn enter(tab: BrowserTab, field: Str, text: Str) {
  tab.type(field, text)
  tab.press("enter")
}

// The sample plan gives three pairs 100 days each, and finishes with nothing leased.
const sample_days =
  "selective_trawl_at_fair_bank=100&seine_at_fair_bank=100&gillnet_at_the_edge=100"

pub const sample_plan = "/?{sample_days}"
pub const sample_plan_with_lease = "/?cod=3000&{sample_days}"

// This types the plan in, as a person would, and doesn't use its address.
pub fn open_sample_plan() -> BrowserTab {
  tab = open_tab("/")
  for pair in ["Seine at Fair Bank", "Selective trawl at Fair Bank", "Gillnet at The Edge"] {
    enter(tab, "Days of {pair}", "100")
  }

  tab
}

pub const sample_plan_totals: List<Text> = [
  "£428,364", "300", "£488,479", "£678,364", "£250,000", "£0",
]

// The profit, days fished, value left, sales, cost of days and cost of leases.
pub fn plan_totals(tab: BrowserTab) -> List<Text> { tab.texts(css("#plan-figures dd")) }

// Whether the plan finishes, and after how many days.
pub fn plan_ending(tab: BrowserTab) -> List<Text> { tab.texts(css("#plan-ending :is(h3, p)")) }

// Each gear's days, on all of its grounds.
pub fn planned_days(tab: BrowserTab) -> List<Text> { tab.texts(css(".planned strong")) }

// Reads a figure such as "£1,450" or "17,529".
pub fn number_in(text: Str) -> Int {
  text.replace("£", "").replace(",", "").to_int() else panic("{text} isn't a number")
}
