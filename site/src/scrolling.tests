import test_tabs { BrowserTab, css, open_blank_tab }

with test_tabs

pub fn open_on_phone(address: Str) -> BrowserTab {
  tab = open_blank_tab()
  tab.add_touch_screen()
  tab.visit(address)
  tab.resize(390, 800)
  tab
}

fn top_of_page(tab: BrowserTab) -> F64 { tab.bounding_box(css("h1")).y }

// Puts a finger that share of the way along the target, and moves it. Gives how far the page
// scrolled.
pub fn swipe(tab: BrowserTab, target: Str, along: F64, right: F64 = 0.0, up: F64 = 0.0) -> F64 {
  box = tab.bounding_box(target)
  (x, y) = (box.width * along, box.height / 2.0)
  tab.finger_down(target, x, y)
  before = top_of_page(tab)
  if right != 0.0 or up != 0.0 { tab.finger_move(target, x + right, y - up) }
  tab.finger_up()
  before - top_of_page(tab)
}

const lease_slider = css(".amount > input")
const month_slider = css(".by-month .thumbs")
const depth_slider = css(".by-depth .thumbs")

test "a swipe up from a slider scrolls the page, and changes nothing" {
  tab = open_on_phone("/?cod=3000")
  expect swipe(tab, each(lease_slider, month_slider, depth_slider), 0.7, up: 200.0) > 100.0
  expect tab.address() == "/?cod=3000"
  expect tab.texts(css("#summary")) == ["Cod runs out first, leaving £628,539 uncaught"]
}

test "a tap or a sideways drag still sets a slider" {
  tab = open_on_phone("/?cod=3000")
  _ = swipe(tab, month_slider, 0.7)
  expect tab.texts(css(".choice")) == ["January to June", "3,000 kg of cod leased"]
  expect tab.texts(css("#summary")) == ["Cod runs out first, leaving £678,923 uncaught"]
  _ = swipe(tab, month_slider, 0.7, right: -100.0)
  expect tab.address() == "/?months=1-3&cod=3000"

  _ = swipe(tab, lease_slider, 0.7)
  expect tab.value("Lease in kilograms") == "17800"
  _ = swipe(tab, lease_slider, 0.7, right: -100.0, up: 5.0)
  expect tab.value("Lease in kilograms") == "8700"
}
