import test_tabs { BrowserTab, css, open_tab }
import ./jobs { first_day }
import ./page_helpers {
  aboard, count, first_trip, saved_text, second_trip, second_trip_loaded, tab_with,
}

with test_tabs

fn drag_to_cart(tab: BrowserTab, tile: Int) {
  tab.hover(css(".tile:nth-child({tile})"))
  tab.pointer_down()
  tab.point_at(css("#scene"), 0.0, -60.0)
}

test "a settled trip's cases stay on the shelf, marked delivered or spilled" {
  tab = tab_with(first_day, [], settled: [first_day.start])
  expect count(tab) == second_trip
  expect tab.texts(css(".gone span")) == ["Rose hatbox", "Tan suitcase", "Steamer trunk"]
  expect tab.texts(css(".gone strong")) == ["Spilled", "Delivered", "Spilled"]
}

test "only a waiting case can be loaded, by click, drag or key" {
  tab = tab_with(first_day, [], settled: [first_day.start])
  way = each("click", "drag", "key")
  if way == "key" {
    // The next control after the slider is the first one on the shelf.
    tab.focus("Try a slope")
    for key in ["tab", "enter"] { tab.press(key) }
  } else {
    for tile in 1..=4 {
      expect count(tab) == second_trip
      if way == "click" {
        tab.click(css(".tile:nth-child({tile})"))
      } else {
        drag_to_cart(tab, tile)
        tab.pointer_up()
      }
    }
  }

  expect tab.texts(css(".aboard text")) == ["4 kg"]
  expect count(tab) == second_trip_loaded
}

test "the count follows a drag, which ends if another tab settles the case that's in hand" {
  tab = tab_with(first_day, [])
  drag_to_cart(tab, 2)
  expect count(tab) == "Trip 1 of 2: 0 delivered + 0 spilled + 1 aboard + 3 waiting = 4"
  tab.store(:local, "luggage-cart", saved_text(first_day, [], settled: [first_day.start]))
  expect count(tab) == second_trip and tab.count(css(".in-hand")) == 0
  tab.pointer_up()
  expect count(tab) == second_trip and aboard(tab) == 0
}

test "a tap comes to nothing if another tab settles its case before it ends" {
  tab = tab_with(first_day, [])
  tab.hover("Load Tan suitcase")
  tab.pointer_down()
  tab.store(:local, "luggage-cart", saved_text(first_day, [], settled: [first_day.start]))
  tab.pointer_up()
  expect count(tab) == second_trip and tab.count(css(".toast")) == 0
}

test "during a ride, the job's count gives way to the ride's own" {
  tab = open_tab("/")
  expect count(tab) == first_trip
  tab.click("Roll the cart")
  expect count(tab) == "Trip 1 of 2"
}
