// What's in view, and what's clear of what, in windows of each size.
import test_tabs { BoundingBox, BrowserTab, css, open_tab }
import ./helpers { jumbled }
import ./jobs
import ./layout { Place }
import ./page_helpers {
  Device, count, is_inside, laptop, odd_shapes, open_job, open_on, phone, press_along, safe_slopes,
  saved_text, short_windows, show_pile,
}

with test_tabs

// Besides the usual ones, there are some on each side of the widths where the layout changes.
const windows: List<Device> = short_windows + [
  phone,
  laptop,
  Device { width: 340, height: 640, is_touch: true },
  Device { width: 844, height: 390, is_touch: true },
  Device { width: 1024, height: 768, is_touch: true },
  Device { width: 1280, height: 400, is_touch: true },
  Device { width: 1279, height: 900 },
  Device { width: 1280, height: 950 },
]

// Each part is in the window, and clear of the others, the footer and any notice.
fn shows_all_for_stacking(tab: BrowserTab, device: Device) -> Bool {
  covers = tab.bounding_boxes(css(".panel footer, .toast"))
  parts = tab.bounding_boxes(css("h1, .cart, #safe-back, #safe-front, .tools, .tile"))
  parts[0].y >= 0.0 and parts[1..].all(box => {
    is_inside(box, device.window())
      and not covers.any(cover => cover.overlaps(box))
      and parts.count(other => other.overlaps(box)) == 1
  })
}

// Everywhere that a case can stand: 25 cm past each end of the 100 cm deck, and 190 cm above it.
fn load_space(tab: BrowserTab) -> BoundingBox {
  deck = tab.bounding_box(css(".deck"))
  scale = deck.width / 100.0
  BoundingBox {
    x: deck.x - 25.0 * scale,
    y: deck.y - 190.0 * scale,
    width: 150.0 * scale,
    height: 190.0 * scale,
  }
}

// Turns the wheel over the picture, as far as it takes to bring this to the top of the window.
fn scroll_to(tab: BrowserTab, target: Str) {
  tab.scroll_by(css("#scene"), 0.0, tab.bounding_box(target).y.floor())
}

test "in every job, all that stacking needs is in view on a phone and on a laptop" {
  set_time_limit(120s)
  job = jobs.all[each(0..jobs.all.size)]
  tab = open_on(Device { ..phone, is_touch: each(true, false) })
  show_pile(tab, job, job.start)
  expect shows_all_for_stacking(tab, phone)
  for _ in job.answers[0] {
    tab.press("h")
    expect shows_all_for_stacking(tab, phone)
  }

  // An empty cart, the head porter's pile, and a second trip, which adds a button to the footer.
  careless = layout.of(jumbled(job.luggage, 3))
  saves: List<(List<Place>, List<List<Place>>)> = [
    ([], []),
    (job.answers[0], []),
    (careless, [careless[..1]]),
  ]
  for (places, settled) in saves {
    tab.store(:local, "luggage-cart", saved_text(job, places, settled))
    expect tab.is_visible("Start over") == not settled.is_empty()
    for device in [phone, laptop] {
      tab.resize(device.width, device.height)
      expect shows_all_for_stacking(tab, device)
      expect not tab.overflows_horizontally(css("html"))
    }
  }
}

test "on a phone, a caption of three lines still leaves room for the whole shelf" {
  set_time_limit(120s)
  tab = open_on(phone)
  for job in jobs.all {
    show_pile(tab, job, job.answers[0])
    (bar, caption) = (tab.bounding_box(css(".panel footer")), tab.bounding_box(css(".caption")))
    shelf = tab.bounding_box(css(".shelf"))

    // Three lines take 58 px, with a little room around them.
    expect shelf.y + shelf.height + max(58.0 - caption.height, 0.0) <= bar.y
  }
}

test "on a phone, the notice that a case can't be pulled out hides nothing that stacking needs" {
  tab = open_on(Device { ..phone, is_touch: each(true, false) })
  show_pile(tab, jobs.milliner, jobs.milliner.answers[0])
  for step in ["Select Cabin trunk", "Pull out"] { tab.click(step) }
  expect tab.count(css(".toast")) == 1 and shows_all_for_stacking(tab, phone)
}

test "the fullest job fits a phone, with the roll button in reach" {
  tab = open_tab("/")
  tab.resize(each(340, 390), 760)
  open_job(tab, each(jobs.boat_train, jobs.winter))
  for _ in 0..9 { tab.press("h") }
  expect not tab.overflows_horizontally(css("html"))
    and not tab.overflows_horizontally(css(".job-panel"))
  expect not tab.overflows_horizontally(css("#safe-back"))
    and not tab.overflows_horizontally(css("#safe-front"))
  button = tab.bounding_box("Roll the cart")
  expect button.y + button.height <= 760.0
}

test "the tools are on one row, with Take off and Pull out named in full" {
  (is_touch, height) = each((true, 44.0), (false, 32.0))
  tab = open_on(Device { width: each(340, 390, 900, 1366), height: 800, is_touch })
  expect tab.texts(css(".tools button:not(.icon)")) == ["Turn", "Flip", "Take off", "Pull out"]
  tools = tab.bounding_boxes(css(".tools button"))
  expect tools.size == 8
  expect tools.all(box => box.y == tools[0].y and box.height == height and box.width >= 28.0)
  for target in [css(".tools"), "Take off", "Pull out"] {
    expect not tab.overflows_horizontally(target)
  }
}

test "in a window of any shape, the whole cart is in the picture" {
  tab = open_tab("/")
  (width, height) = odd_shapes[each(0..odd_shapes.size)]
  tab.resize(width, height)
  expect is_inside(tab.bounding_box(css(".cart")), tab.bounding_box(css("#scene")))
}

test "in every job and window, the picture is 240 px high, and nothing lies over the load" {
  set_time_limit(120s)
  device = windows[each(0..windows.size)]
  tab = open_on(device)
  for job in jobs.all {
    show_pile(tab, job, job.answers[0])
    expect tab.bounding_box(css("#scene")).height >= 240.0
    (space, caption) = (load_space(tab), tab.bounding_box(css(".caption")))
    controls = tab.bounding_boxes(css(".stage button, .trial"))
    expect not caption.overlaps(space)
    expect not controls.any(it => it.overlaps(space) or it.overlaps(caption))
  }
}

test "a hint's notice, which has a button and stays up, isn't over the load either" {
  set_time_limit(120s)
  device = (short_windows + [phone])[each(0..=short_windows.size)]
  tab = open_on(device)

  // Of 3,000 careless piles, this one gives the longest notice.
  show_pile(tab, jobs.winter, layout.of(jumbled(jobs.winter.luggage, 2217)))
  tab.press("h")
  expect tab.is_visible("Undo hint")
  expect not tab.bounding_box(css(".toast")).overlaps(load_space(tab))
}

test "in a short window, the biggest job's pile can be seen, and its caption takes no tap" {
  set_time_limit(120s)
  device = short_windows[each(0..short_windows.size)]
  tab = open_on(device)
  open_job(tab, jobs.winter)
  for _ in 0..6 { tab.press("h") }
  expect tab.bounding_box(css("#scene")).height >= 240.0 and safe_slopes(tab) == ["89%", "100%"]

  scroll_to(tab, css(".stage"))
  covers = tab.bounding_boxes(css(".caption, .stage button, .trial, .panel footer"))
  load = tab.bounding_boxes(css(".deck, .aboard .edge"))
  expect load.size == 7
  expect load.all(box => is_inside(box, device.window()) and not covers.any(it => it.overlaps(box)))

  (stage, caption) = (tab.bounding_box(css(".stage")), tab.bounding_box(css(".caption")))
  for x in [2.0, 102.0, caption.width / 2.0, caption.width - 2.0] {
    for y in [2.0, caption.height - 2.0] {
      press_along(tab, device, css(".stage"), [(caption.x - stage.x + x, caption.y - stage.y + y)])
    }
  }

  expect count(tab).ends_with("6 aboard + 11 waiting = 17")

  // A click fails if its target can't be scrolled to, or if something covers it.
  for step in ["Load Parrot cage", "Take off", "Roll the cart"] { tab.click(step) }
  expect tab.texts(css(".gauge span")) == ["6 aboard + 0 spilled = 6 loaded"]
  expect tab.bounding_boxes(css(".cart, .stage button")).all(box => is_inside(box, device.window()))
}

test "in a short window the panel scrolls, and its parts keep their room" {
  tab = open_tab("/")
  tab.resize(1280, 600)
  open_job(tab, jobs.boat_train)
  for _ in 0..9 { tab.press("h") }
  expect not tab.bounding_box(css(".route-map")).overlaps(tab.bounding_box(css(".limits")))
}
