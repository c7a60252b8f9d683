import test_tabs { BrowserTab, css }
import ./jobs
import ./page_helpers { aboard, count, is_inside, open_job, open_on, phone, press_along, show_pile }

with test_tabs

// Touches a point of the window that's in the picture.
fn touch(tab: BrowserTab, x: F64, y: F64) {
  stage = tab.bounding_box(css(".stage"))
  press_along(tab, phone, css(".stage"), [(x - stage.x, y - stage.y)])
}

test "on a phone, a tap in any corner of the top case selects it, and the controls all work" {
  set_time_limit(120s)
  tab = open_on(phone)
  open_job(tab, jobs.boat_train)
  for _ in 0..9 { tab.press("h") }
  cage = tab.bounding_box(css("[data-piece=parrot] .body"))
  for x in [cage.x + 3.0, cage.x + cage.width - 3.0] {
    for y in [cage.y + 3.0, cage.y + cage.height - 3.0] {
      tab.tap("Select Valise")
      touch(tab, x, y)
      expect count(tab).ends_with("9 aboard + 0 waiting = 9")
      expect tab.texts(css(".tag strong")) == ["Parrot cage, 6 kg"]
    }
  }

  controls = tab.bounding_boxes(css(".stage button, #trial"))
  expect controls.size == 4 and controls.all(box => is_inside(box, phone.window()))
  for (button, left) in [("Undo", 8), ("Redo", 9), ("Clear the cart", 0)] {
    tab.tap(button)
    expect aboard(tab) == left
  }

  touch(tab, controls[3].x + controls[3].width - 2.0, controls[3].y + controls[3].height / 2.0)
  expect tab.value("Try a slope") == "70"
}

// A browser gives a touch to a button that's merely near it, and a tilted pile reaches the very
// top.
test "a touch along the top of the picture doesn't press the button that's next to it" {
  set_time_limit(120s)
  tab = open_on(phone)
  show_pile(tab, jobs.boat_train, jobs.boat_train.answers[0])
  tab.type("Try a slope", "{each(-40, 0, 20)}")
  (picture, clear) = (tab.bounding_box(css("#scene")), tab.bounding_box("Clear the cart"))
  for below in [1.0, 4.0, 8.0] {
    touch(tab, clear.x + clear.width - 8.0, max(picture.y, clear.y + clear.height) + below)
    expect aboard(tab) == 9
  }
}
