import test_tabs { css, open_tab }
import ./page_helpers { caption, laptop, open_on, place, roll_to_the_end, safe_slopes }

with test_tabs

// This is the example in README.md.
test "two nudges and the last hatbox deliver all of First Day, for two stars" {
  tab = open_on(laptop)
  tab.click("Select Steamer trunk")
  expect safe_slopes(tab) == ["46%", "17%"]
  tab.press("left")
  expect safe_slopes(tab) == ["41%", "28%"]
  tab.press("left")
  expect safe_slopes(tab) == ["36%", "38%"]
  tab.click("Load Mint hatbox")
  expect place(tab, :mint_hatbox) == (30.0, 120.0) and safe_slopes(tab) == ["36%", "32%"]
  expect caption(tab).starts_with("This pile will make it, with 2% to spare.")
  roll_to_the_end(tab)
  expect tab.texts(css(".sum")) == ["4 delivered + 0 spilled = 4 loaded"]
  expect tab.attribute(css(".report .stars"), "aria-label") == "2 of 3 stars"
}

test "each case is drawn where it rests, with a mark where its weight sits" {
  tab = open_tab("/")

  // The trunk is 90 by 50, and rests at 20, 70 on a deck that's 100 long and 24 high.
  expect tab.attribute(css("[data-piece=steamer_trunk]"), "transform") == "translate(15 -119)"
  mark = tab.attribute(css("[data-piece=steamer_trunk] .weight-mark"), "transform") else ""
  expect mark.starts_with("translate(-17 8)")
}

test "each ramp has a sign, whose wedge is mirrored for a way down" {
  tab = open_tab("/")
  expect tab.texts(css(".sign:has([transform*=scale]) .slope")) == ["30%"]
  expect tab.texts(css(".sign text")) == ["Front step", "14%", "Palm Court ramp", "30%"]

  // The second ramp starts at pace 72, and its sign is two further on. A pace is 8 cm long.
  place = tab.attribute(css(".sign:has([transform*=scale])"), "transform") else ""
  expect place.starts_with("translate(590.")
}

test "no run of clicks and keys breaks the page" {
  set_time_limit(120s)
  open_tab("/").run_random_steps(60)
}
