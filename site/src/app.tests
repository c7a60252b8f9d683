import test_tabs { BrowserTab, css, open_tab }
import ./helpers { jumbled }
import ./jobs
import ./layout
import ./page_helpers { Device, is_inside, laptop, open_job, open_on, phone, saved_text, show_pile }

with test_tabs

test "each case is drawn where it rests, with a mark where its weight sits" {
  tab = open_tab("/")

  // The trunk is 90 by 50, and rests at 20, 70 on a deck that's 100 long and 24 high.
  expect tab.attribute(css("[data-piece=steamer_trunk]"), "transform") == "translate(15 -119)"
  mark = tab.attribute(css("[data-piece=steamer_trunk] .weight-mark"), "transform") else ""
  expect mark.starts_with("translate(-17 8)")
}

test "each ramp has a sign, whose wedge is mirrored for a way down" {
  tab = open_tab("/")
  expect tab.texts(css(".sign:has([transform*=scale]) .slope")) == ["30%"]
  expect tab.texts(css(".sign text")) == ["Front step", "14%", "Palm Court ramp", "30%"]

  // The second ramp starts at pace 72, and its sign is two further on. A pace is 8 cm long.
  place = tab.attribute(css(".sign:has([transform*=scale])"), "transform") else ""
  expect place.starts_with("translate(590.")
}

test "the fullest job fits a phone, with the roll button in reach" {
  tab = open_tab("/")
  tab.resize(each(340, 390), 760)
  open_job(tab, each(jobs.boat_train, jobs.winter))
  for _ in 0..9 { tab.press("h") }
  expect not tab.overflows_horizontally(css("html"))
    and not tab.overflows_horizontally(css(".job-panel"))
  expect not tab.overflows_horizontally(css("#safe-back"))
    and not tab.overflows_horizontally(css("#safe-front"))
  button = tab.bounding_box("Roll the cart")
  expect button.y + button.height <= 760.0
}

// Each part is in the window, and clear of the others, the footer and any notice.
fn shows_all_for_stacking(tab: BrowserTab, device: Device) -> Bool {
  covers = tab.bounding_boxes(css(".panel footer, .toast"))
  parts = tab.bounding_boxes(css("h1, .cart, #safe-back, #safe-front, .tools, .tile"))
  parts[0].y >= 0.0 and parts[1..].all(box => {
    is_inside(box, device.window())
      and not covers.any(cover => cover.overlaps(box))
      and parts.count(other => other.overlaps(box)) == 1
  })
}

test "on a phone, both safe slopes are in view with the cart, the tools and the shelf" {
  set_time_limit(120s)
  job = each(jobs.first_day, jobs.professor, jobs.boat_train, jobs.opera, jobs.winter)
  tab = open_on(Device { ..phone, is_touch: each(true, false) })
  show_pile(tab, job, job.start)
  expect shows_all_for_stacking(tab, phone)
  for _ in job.answers[0] {
    tab.press("h")
    expect shows_all_for_stacking(tab, phone)
  }
}

test "with a touch screen, every job's whole shelf is above the bar with Roll the cart" {
  set_time_limit(120s)
  tab = open_on(phone)
  for job in jobs.all {
    for places in [[], job.answers[0]] {
      show_pile(tab, job, places)
      expect shows_all_for_stacking(tab, phone)
    }
  }
}

test "in every job, all that stacking needs is in view on a phone and on a laptop" {
  set_time_limit(120s)
  job = jobs.all[each(0..jobs.all.size)]
  tab = open_on(Device { ..phone, is_touch: each(true, false) })
  show_pile(tab, job, job.answers[0])
  later = layout.of(jumbled(job.luggage, 3))
  for is_later in [false, true] {
    if is_later {
      tab.store(:local, "luggage-cart", saved_text(job, later, settled: [later[..1]]))
    }

    expect tab.is_visible("Start over") == is_later
    for device in [phone, laptop] {
      tab.resize(device.width, device.height)
      expect shows_all_for_stacking(tab, device)
      expect not tab.overflows_horizontally(css("html"))
    }
  }
}

test "on a phone, a caption of three lines still leaves room for the whole shelf" {
  set_time_limit(120s)
  tab = open_on(phone)
  for job in jobs.all {
    show_pile(tab, job, job.answers[0])
    (bar, caption) = (tab.bounding_box(css(".panel footer")), tab.bounding_box(css(".caption")))
    shelf = tab.bounding_box(css(".shelf"))

    // Three lines take 58 px, with a little room around them.
    expect shelf.y + shelf.height + max(58.0 - caption.height, 0.0) <= bar.y
  }
}

test "on a phone, the notice that a case can't be pulled out hides nothing that stacking needs" {
  tab = open_on(Device { ..phone, is_touch: each(true, false) })
  show_pile(tab, jobs.milliner, jobs.milliner.answers[0])
  for step in ["Select Cabin trunk", "Pull out"] { tab.click(step) }
  expect tab.count(css(".toast")) == 1 and shows_all_for_stacking(tab, phone)
}

test "the tools are on one row, with Take off and Pull out named in full" {
  (is_touch, height) = each((true, 44.0), (false, 32.0))
  tab = open_on(Device { width: each(340, 390, 900, 1366), height: 800, is_touch })
  expect tab.texts(css(".tools button:not(.icon)")) == ["Turn", "Flip", "Take off", "Pull out"]
  tools = tab.bounding_boxes(css(".tools button"))
  expect tools.size == 8
  expect tools.all(box => box.y == tools[0].y and box.height == height and box.width >= 28.0)
  for target in [css(".tools"), "Take off", "Pull out"] {
    expect not tab.overflows_horizontally(target)
  }
}

test "no run of clicks and keys breaks the page" {
  set_time_limit(120s)
  open_tab("/").run_random_steps(60)
}

test "in a short window the panel scrolls, and its parts keep their room" {
  tab = open_tab("/")
  tab.resize(1280, 600)
  open_job(tab, jobs.boat_train)
  for _ in 0..9 { tab.press("h") }
  expect not tab.bounding_box(css(".route-map")).overlaps(tab.bounding_box(css(".limits")))
}
