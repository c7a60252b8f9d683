import test_tabs { BrowserTab, css, open_tab }
import ./jobs
import ./page_helpers { open_job, tab_with }

with test_tabs

test "each case is drawn where it rests, with a mark where its weight sits" {
  tab = open_tab("/")

  // The trunk is 90 by 50, and rests at 20, 70 on a deck that's 100 long and 24 high.
  expect tab.attribute(css("[data-piece=steamer_trunk]"), "transform") == "translate(15 -119)"
  mark = tab.attribute(css("[data-piece=steamer_trunk] .weight-mark"), "transform") else ""
  expect mark.starts_with("translate(-17 8)")
}

test "each ramp has a sign, whose wedge is mirrored for a way down" {
  tab = open_tab("/")
  expect tab.texts(css(".sign:has([transform*=scale]) .slope")) == ["30%"]
  expect tab.texts(css(".sign text")) == ["Front step", "14%", "Palm Court ramp", "30%"]

  // The second ramp starts at pace 72, and its sign is two further on. A pace is 8 cm long.
  place = tab.attribute(css(".sign:has([transform*=scale])"), "transform") else ""
  expect place.starts_with("translate(590.")
}

test "the fullest job fits a phone, with the roll button in reach" {
  tab = open_tab("/")
  tab.resize(each(340, 390), 760)
  open_job(tab, 8)
  for _ in 0..9 { tab.press("h") }
  expect not tab.overflows_horizontally(css("html"))
    and not tab.overflows_horizontally(css(".job-panel"))
  expect not tab.overflows_horizontally(css("#safe-back"))
    and not tab.overflows_horizontally(css("#safe-front"))
  button = tab.bounding_box("Roll the cart")
  expect button.y + button.height <= 760.0
}

// Each part is in the window, and clear of the others, the footer and any notice.
fn shows_all_for_stacking(tab: BrowserTab) -> Bool {
  covers = tab.bounding_boxes(css(".panel footer, .toast"))
  parts = tab.bounding_boxes(css(".cart, #safe-back, #safe-front, .tools, .tile"))
  parts.all(box => {
    0.0 <= box.x <= 390.0 - box.width
      and 0.0 <= box.y <= 800.0 - box.height
      and not covers.any(cover => cover.overlaps(box))
      and parts.count(other => other.overlaps(box)) == 1
  })
}

test "on a phone, both safe slopes are in view with the cart, the tools and the shelf" {
  set_time_limit(120s)
  job = jobs.all[each(0, 3, 7)]
  tab = tab_with(job, job.start)
  tab.resize(390, 800)
  expect tab.bounding_box(css("h1")).y >= 0.0 and shows_all_for_stacking(tab)
  for _ in job.luggage {
    tab.press("h")
    expect tab.bounding_box(css("h1")).y >= 0.0 and shows_all_for_stacking(tab)
  }
}

test "no run of clicks and keys breaks the page" {
  set_time_limit(120s)
  open_tab("/").run_random_steps(60)
}

test "in a short window the panel scrolls, and its parts keep their room" {
  tab = open_tab("/")
  tab.resize(1280, 600)
  open_job(tab, 8)
  for _ in 0..9 { tab.press("h") }
  expect not tab.bounding_box(css(".route-map")).overlaps(tab.bounding_box(css(".limits")))
}
