import test_tabs { BoundingBox, BrowserTab, css }
import ./helpers { jumbled }
import ./jobs
import ./layout
import ./page_helpers {
  Device, aboard, count, is_inside, laptop, open_job, open_on, phone, press_along, safe_slopes,
  short_windows, show_pile,
}

with test_tabs

// Turns the wheel over the picture, as far as it takes to bring this to the top of the window.
fn scroll_to(tab: BrowserTab, target: Str) {
  tab.scroll_by(css("#scene"), 0.0, tab.bounding_box(target).y.floor())
}

test "in a short window, the biggest job's pile can be seen, and its caption takes no tap" {
  set_time_limit(120s)
  device = short_windows[each(0..short_windows.size)]
  tab = open_on(device)
  open_job(tab, jobs.winter)
  for _ in 0..6 { tab.press("h") }
  expect tab.bounding_box(css("#scene")).height >= 240.0 and safe_slopes(tab) == ["89%", "100%"]

  scroll_to(tab, css(".stage"))
  covers = tab.bounding_boxes(css(".caption, .stage button, .trial, .panel footer"))
  load = tab.bounding_boxes(css(".deck, .aboard .edge"))
  expect load.size == 7
  expect load.all(box => is_inside(box, device.window()) and not covers.any(it => it.overlaps(box)))

  (stage, caption) = (tab.bounding_box(css(".stage")), tab.bounding_box(css(".caption")))
  for x in [2.0, 102.0, caption.width / 2.0, caption.width - 2.0] {
    for y in [2.0, caption.height - 2.0] {
      press_along(tab, device, css(".stage"), [(caption.x - stage.x + x, caption.y - stage.y + y)])
    }
  }

  expect count(tab).ends_with("6 aboard + 11 waiting = 17")

  // A click fails if its target can't be scrolled to, or if something covers it.
  for step in ["Load Parrot cage", "Take off", "Roll the cart"] { tab.click(step) }
  expect tab.texts(css(".gauge span")) == ["6 aboard + 0 spilled = 6 loaded"]
  expect tab.bounding_boxes(css(".cart, .stage button")).all(box => is_inside(box, device.window()))
}

// Touches a point of the window that's in the picture.
fn touch(tab: BrowserTab, x: F64, y: F64) {
  stage = tab.bounding_box(css(".stage"))
  press_along(tab, phone, css(".stage"), [(x - stage.x, y - stage.y)])
}

test "on a phone, a tap in any corner of the top case selects it, and the controls all work" {
  set_time_limit(120s)
  tab = open_on(phone)
  open_job(tab, jobs.boat_train)
  for _ in 0..9 { tab.press("h") }
  cage = tab.bounding_box(css("[data-piece=parrot] .body"))
  for x in [cage.x + 3.0, cage.x + cage.width - 3.0] {
    for y in [cage.y + 3.0, cage.y + cage.height - 3.0] {
      tab.tap("Select Valise")
      touch(tab, x, y)
      expect count(tab).ends_with("9 aboard + 0 waiting = 9")
      expect tab.texts(css(".tag strong")) == ["Parrot cage, 6 kg"]
    }
  }

  controls = tab.bounding_boxes(css(".stage button, #trial"))
  expect controls.size == 4 and controls.all(box => is_inside(box, phone.window()))
  for (button, left) in [("Undo", 8), ("Redo", 9), ("Clear the cart", 0)] {
    tab.tap(button)
    expect aboard(tab) == left
  }

  touch(tab, controls[3].x + controls[3].width - 2.0, controls[3].y + controls[3].height / 2.0)
  expect tab.value("Try a slope") == "70"
}

// Everywhere that a case can stand: 25 cm past each end of the 100 cm deck, and 190 cm above it.
fn load_space(tab: BrowserTab) -> BoundingBox {
  deck = tab.bounding_box(css(".deck"))
  scale = deck.width / 100.0
  BoundingBox {
    x: deck.x - 25.0 * scale,
    y: deck.y - 190.0 * scale,
    width: 150.0 * scale,
    height: 190.0 * scale,
  }
}

// Besides the usual ones, there are some on each side of the widths where the layout changes.
const windows: List<Device> = short_windows + [
  phone,
  laptop,
  Device { width: 340, height: 640, is_touch: true },
  Device { width: 844, height: 390, is_touch: true },
  Device { width: 1024, height: 768, is_touch: true },
  Device { width: 1280, height: 400, is_touch: true },
  Device { width: 1279, height: 900 },
  Device { width: 1280, height: 950 },
]

test "in every job and window, the picture is 240 px high, and nothing lies over the load" {
  set_time_limit(120s)
  device = windows[each(0..windows.size)]
  tab = open_on(device)
  for job in jobs.all {
    show_pile(tab, job, job.answers[0])
    expect tab.bounding_box(css("#scene")).height >= 240.0
    (space, caption) = (load_space(tab), tab.bounding_box(css(".caption")))
    controls = tab.bounding_boxes(css(".stage button, .trial"))
    expect not caption.overlaps(space)
    expect not controls.any(it => it.overlaps(space) or it.overlaps(caption))
  }
}

test "a hint's notice, which has a button and stays up, isn't over the load either" {
  set_time_limit(120s)
  device = (short_windows + [phone])[each(0..=short_windows.size)]
  tab = open_on(device)

  // Of 3,000 careless piles, this one gives the longest notice.
  show_pile(tab, jobs.winter, layout.of(jumbled(jobs.winter.luggage, 2217)))
  tab.press("h")
  expect tab.is_visible("Undo hint")
  expect not tab.bounding_box(css(".toast")).overlaps(load_space(tab))
}

// A browser gives a touch to a button that's merely near it, and a tilted pile reaches the very
// top.
test "a touch along the top of the picture doesn't press the button that's next to it" {
  set_time_limit(120s)
  tab = open_on(phone)
  show_pile(tab, jobs.boat_train, jobs.boat_train.answers[0])
  tab.type("Try a slope", "{each(-40, 0, 20)}")
  (picture, clear) = (tab.bounding_box(css("#scene")), tab.bounding_box("Clear the cart"))
  for below in [1.0, 4.0, 8.0] {
    touch(tab, clear.x + clear.width - 8.0, max(picture.y, clear.y + clear.height) + below)
    expect aboard(tab) == 9
  }
}
