import test_tabs { css, open_tab }

with test_tabs

test "each case is drawn where it rests, with a mark where its weight sits" {
  tab = open_tab("/")

  // The trunk is 90 by 50, and rests at 20, 70 on a deck that's 100 long and 24 high.
  expect tab.attribute(css("[data-piece=steamer_trunk]"), "transform") == "translate(15 -119)"
  mark = tab.attribute(css("[data-piece=steamer_trunk] .weight-mark"), "transform") else ""
  expect mark.starts_with("translate(-17 8)")
}

test "each ramp has a sign, whose wedge is mirrored for a way down" {
  tab = open_tab("/")
  expect tab.texts(css(".sign:has([transform*=scale]) .slope")) == ["30%"]
  expect tab.texts(css(".sign text")) == ["Front step", "14%", "Palm Court ramp", "30%"]

  // The second ramp starts at pace 72, and its sign is two further on. A pace is 8 cm long.
  place = tab.attribute(css(".sign:has([transform*=scale])"), "transform") else ""
  expect place.starts_with("translate(590.")
}

test "no run of clicks and keys breaks the page" {
  set_time_limit(120s)
  open_tab("/").run_random_steps(60)
}
