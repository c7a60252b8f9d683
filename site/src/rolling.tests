import test_tabs { BrowserTab, becomes_true, css, open_tab, wait }
import ./jobs
import ./layout { Place }
import ./page_helpers { aboard, caption, middle, outlined, tab_with }

with test_tabs

fn rolling_tab() -> BrowserTab {
  tab = open_tab("/")
  tab.set_frame_rate(10)
  tab.click("Roll the cart")
  tab
}

fn gauge(tab: BrowserTab) -> List<Text> { tab.texts(css(".gauge > *")) }

test "the forecast group falls at the forecast slope, and the rest is delivered" {
  tab = rolling_tab()
  expect gauge(tab) == ["level", "3 aboard + 0 spilled = 3 loaded"]
  expect becomes_true(20s, () => tab.count(css(".tipping")) > 0)
  expect tab.texts(css(".tipping text")) == ["3 kg", "38 kg"]
  expect gauge(tab) == ["18% downhill", "1 aboard + 2 spilled = 3 loaded"]
  expect (tab.attribute(css("#rig"), "transform") else "").ends_with("rotate(10.2)")
  expect caption(tab) == "The rose hatbox and the case on it tipped forward at 18% downhill."

  expect becomes_true(20s, () => tab.is_visible("Restack"))
  expect tab.texts(css(".sum span")) == ["1 delivered", "2 spilled", "3 loaded"]
  expect tab.texts(css(".report li"))
    == ["The rose hatbox and the case on it tipped forward at 18% downhill."]
  expect tab.is_visible("1 case was left on the shelf.")
  expect tab.texts(css(".aboard text")) == ["14 kg"] and tab.count(css(".spilled")) == 2
}

// The mint hatbox's weight is 1 inside the deck's back end and 11 up, so it takes 9% uphill. The
// suitcase and the rose hatbox together have theirs 10.1 inside the front end and 46.7 up, for 21%
// downhill. The trunk's is 17 from its own front corner and 62 up, for 27%.
const three_groups: List<Place> = [
  Place { piece: :steamer_trunk, x: 15, y: 0, turns: 3, is_flipped: true },
  Place { piece: :tan_suitcase, x: 65, y: 0, turns: 1 },
  Place { piece: :rose_hatbox, x: 65, y: 60 },
  Place { piece: :mint_hatbox, x: -22, y: 0 },
]

const three_falls: List<Text> = [
  "The mint hatbox tipped backward at 10% uphill.",
  "The tan suitcase and the case on it tipped forward at 22% downhill.",
  "The steamer trunk tipped forward at 28% downhill.",
]

test "each of several falls is named while it's seen, and the report lists them all" {
  tab = tab_with(jobs.first_day, three_groups)
  tab.set_frame_rate(10)
  tab.click("Roll the cart")
  expect caption(tab) == "So far, so good."

  seen: List<(List<Text>, List<Text>)> = [
    (["4 kg"], ["10% uphill", "3 aboard + 1 spilled = 4 loaded"]),
    (["14 kg", "3 kg"], ["22% downhill", "1 aboard + 3 spilled = 4 loaded"]),
    (["38 kg"], ["28% downhill", "0 aboard + 4 spilled = 4 loaded"]),
  ]

  tilts: List<Text> = ["rotate(-5.71)", "rotate(12.41)", "rotate(15.64)"]
  for at, (tipping, figures) in seen {
    expect becomes_true(20s, () => tab.count(css(".tipping")) > 0)
    expect tab.texts(css(".tipping text")) == tipping and gauge(tab) == figures
    expect caption(tab) == three_falls[at] and outlined(tab).size == tipping.size
    expect (tab.attribute(css("#rig"), "transform") else "").ends_with(tilts[at])
    expect aboard(tab) + tab.count(css(".spilled")) == 4
    expect becomes_true(20s, () => tab.count(css(".tipping")) == 0)
  }

  expect becomes_true(20s, () => tab.is_visible("Restack"))
  expect tab.texts(css(".report li")) == three_falls
  expect tab.texts(css(".sum span")) == ["0 delivered", "4 spilled", "4 loaded"]
  expect aboard(tab) == 0 and tab.count(css(".spilled")) == 4
}

test "every case is drawn just once in every frame" {
  tab = rolling_tab()
  always(() => aboard(tab) + tab.count(css(".spilled")) == 3, () => wait(15s))
  expect tab.is_visible("Restack")
}

test "skipping gives the same report, even in the middle of a fall, and restacking brings the pile back" {
  tab = rolling_tab()
  if each(false, true) {
    expect becomes_true(20s, () => tab.count(css(".tipping")) > 0)
  }

  tab.click("Skip")
  expect tab.texts(css(".sum span")) == ["1 delivered", "2 spilled", "3 loaded"]
  tab.click("Restack")
  expect aboard(tab) == 3
    and middle(tab, "steamer_trunk") == "15 -119"
    and tab.count(css(".spilled")) == 0
}

test "a stopped ride leaves no report, and the next starts from the beginning" {
  tab = rolling_tab()
  wait(3s)
  if each(false, true) { tab.click("Stop") } else { tab.press("escape") }
  wait(20s)
  expect not tab.is_visible("Restack") and aboard(tab) == 3
  tab.press("g")
  expect tab.attribute(css("#rig"), "transform") == "translate(0 0) rotate(0)"
}

test "the pile can't be changed on the way, and an empty cart doesn't roll" {
  tab = open_tab("/")
  tab.click("Load Mint hatbox")
  tab.click("Roll the cart")
  expect tab.is_disabled("Roll the cart")
  for key in ["ctrl+z", "backspace", "p", "r"] { tab.press(key) }
  tab.click("Stop")
  expect middle(tab, "mint_hatbox") == "-2.5 -156.5"
  tab.click("Clear the cart")
  expect tab.is_disabled("Roll the cart")
}

test "on the way, the diagram watches the low side's weakest group, and the map follows the cart" {
  tab = rolling_tab()
  start = tab.attribute(css(".you"), "cx")
  expect becomes_true(10s, () => gauge(tab)[0] == "14% uphill")
  expect outlined(tab).size == 3 and tab.attribute(css(".you"), "cx") != start
  expect becomes_true(10s, () => gauge(tab)[0].ends_with("downhill"))
  expect outlined(tab) == ["rose_hatbox", "steamer_trunk"]
}

test "a ride stops when another tab restacks its job, and goes on through any other change there" {
  (tab, other) = (rolling_tab(), open_tab("/"))
  other.click("Mute")
  expect tab.count(css(".rolling")) == 1
  other.click("Load Mint hatbox")
  expect tab.count(css(".rolling")) == 0 and aboard(tab) == 4
}

test "two cases that fall one after the other lie side by side, ahead of the cart" {
  tab = tab_with(jobs.first_day, [
    Place { piece: :steamer_trunk, x: 0, y: 0 },
    Place { piece: :rose_hatbox, x: 75, y: 50 },
    Place { piece: :mint_hatbox, x: 90, y: 0 },
  ])
  tab.set_frame_rate(10)
  tab.click("Roll the cart")
  expect becomes_true(10s, () => tab.count(css(".spilled")) == 2)

  // The second has landed by now, and the cart is just about to move.
  wait(800ms)
  [cart, mint, rose] = [".cart", ".mint_hatbox", ".rose_hatbox"].map(
    it => tab.bounding_box(css("#scene {it}"))
  ) else panic("there are three boxes")
  expect cart.x + cart.width < mint.x and mint.x + mint.width < rose.x

  tab.click("Skip")
  expect tab.texts(css(".sum span")) == ["1 delivered", "2 spilled", "3 loaded"]
  expect tab.texts(css(".report li")) == [
    "The mint hatbox tipped forward on the level.",
    "The rose hatbox tipped forward on the level.",
  ]
}
