// Tapping a tile or a case: a press that stays within 10 px of where it began.
import random
import test_tabs { BoundingBox, BrowserTab, css, open_tab }
import ./floor { Point }
import ./helpers { jumbled }
import ./jobs
import ./layout
import ./luggage { Piece }
import ./moves
import ./page_helpers {
  Device, aboard, count, drawn_pile, first_trip, is_drawn, is_inside, laptop, middle, open_job,
  open_on, phone, place, point_at, press_along, safe_slopes, show_pile, shows_pile,
}

with test_tabs

// On this one a tap can add a line to the caption, which moves the tools under the finger.
const narrow_phone = Device { width: 320, height: 1100, is_touch: true }

// Presses the middle of a tile, slides this many pixels along the shelf, and lets go.
fn slide_on(tab: BrowserTab, device: Device, tile: Str, pixels: F64) {
  box = tab.bounding_box(tile)
  (x, y) = (box.width / 2.0, box.height / 2.0)
  press_along(tab, device, tile, [(x, y), (x + pixels, y)])
}

// A press that wanders about, and never gets more than 10 px from where it began.
fn wandering(x: F64, y: F64, edit rng: random.Rng) -> List<(F64, F64)> {
  var path: List<(F64, F64)> = [(x, y)]
  for _ in 0..rng.below(3) {
    slip = Point { x: F64(1 + rng.below(10)), y: 0.0 }.rotated(F64(rng.below(360)))
    path.push((x + slip.x, y + slip.y))
  }

  path
}

// Touches a point of the window that's in the picture.
fn touch(tab: BrowserTab, x: F64, y: F64) {
  stage = tab.bounding_box(css(".stage"))
  press_along(tab, phone, css(".stage"), [(x - stage.x, y - stage.y)])
}

test "a tap that slips on the tile of a case that's aboard just selects it" {
  device = each(phone, laptop)
  tab = open_on(device)
  before = drawn_pile(tab)
  slide_on(tab, device, "Select Tan suitcase", each(6.0, 10.0))
  expect drawn_pile(tab) == before and tab.is_disabled("Undo")
  expect tab.texts(css(".tag strong")) == ["Tan suitcase, 14 kg"]
  expect safe_slopes(tab) == ["46%", "17%"]
}

test "a tap that slips on a waiting case's tile loads it where a clean tap would, in one step" {
  device = each(phone, laptop)
  tab = open_on(device)
  before = drawn_pile(tab)
  slide_on(tab, device, "Load Mint hatbox", each(6.0, 10.0))
  expect count(tab).ends_with("4 aboard + 0 waiting = 4")
  slipped = drawn_pile(tab)
  tab.click("Undo")
  expect drawn_pile(tab) == before and tab.is_disabled("Undo")
  slide_on(tab, device, "Load Mint hatbox", 0.0)
  expect drawn_pile(tab) == slipped
}

test "wherever a press on a tile begins and slips, it selects that case, loads it and moves no other" {
  set_time_limit(120s)
  (device, job) = (each(narrow_phone, laptop), each(jobs.professor, jobs.wedding, jobs.winter))
  tab = open_on(device)
  var rng = random.new(u64(job.luggage.size))
  var pile = jumbled(job.luggage, 5)
  show_pile(tab, job, layout.of(pile))
  for piece in job.luggage {
    tile = css(".tile[aria-label$=' {piece.title}']")
    box = tab.bounding_box(tile)
    x = [3.0, box.width / 2.0, box.width - 3.0][rng.below(3)]
    y = [3.0, box.height / 2.0, box.height - 3.0][rng.below(3)]
    press_along(tab, device, tile, wandering(x, y, edit rng))
    if not pile.has(piece) { pile = moves.load(pile, piece) else pile }
    expect shows_pile(tab, pile)
    expect tab.has_text(css(".tag"), piece.title) == pile.has(piece)
  }
}

test "a click that slips off the edge of a tile is still a tap on that tile" {
  narrow = Device { width: 390, height: 800 }
  tab = open_on(narrow)

  // These end in the gap, on the next tile, and on a tool that's disabled.
  (from, to) =
    each(((1.0, 30.0), (-2.0, 30.0)), ((1.0, 30.0), (-8.0, 30.0)), ((30.0, 1.0), (30.0, -9.0)))
  press_along(tab, narrow, "Load Mint hatbox", [from, to])
  expect aboard(tab) == 4 and tab.texts(css(".tag strong")) == ["Mint hatbox, 4 kg"]
}

test "a longer drag along the shelf takes a case off, with all that it carries" {
  device = each(phone, laptop)
  tab = open_on(device)
  slide_on(tab, device, "Select Tan suitcase", each(11.0, 40.0))
  expect aboard(tab) == 0
}

test "a press on a tile that strays more than 10 px is a drag, even if it comes back" {
  device = each(phone, laptop)
  tab = open_on(device)
  press_along(tab, device, "Load Mint hatbox", [(30.0, 30.0), (38.0, 38.0), (30.0, 30.0)])
  expect aboard(tab) == 3 and tab.is_disabled("Undo")
}

test "after a click on a tile, Enter and Space still load others, each as one step" {
  tab = open_on(laptop)
  open_job(tab, jobs.admiral)
  tab.click("Load Sea chest")
  tab.press_in("Load Valise", "enter")
  tab.press_in("Load Red suitcase", "space")
  pieces: List<Piece> = [:sea_chest, :valise, :red_suitcase]
  expect pieces.map(piece => place(tab, piece)) == [(15.0, 0.0), (25.0, 40.0), (20.0, 70.0)]
  expect safe_slopes(tab) == ["83%", "64%"]
  tab.click("Undo")
  expect pieces.filter(piece => is_drawn(tab, piece)) == [:sea_chest, :valise]
}

test "a press on a tile loads nothing if the cart rolls before it ends" {
  tab = open_on(laptop)
  tab.hover("Load Mint hatbox")
  tab.pointer_down()
  tab.press("g")
  tab.pointer_up()
  expect tab.texts(css(".gauge span")) == ["3 aboard + 0 spilled = 3 loaded"]
  tab.click("Stop")
  expect count(tab) == first_trip and tab.is_disabled("Undo")
}

test "a touch on a tile that's interrupted loads nothing, and the next tap does" {
  tab = open_on(phone)
  tab.finger_down("Load Mint hatbox", 30.0, 30.0)
  tab.cancel_touch()
  expect count(tab) == first_trip
  tab.tap("Load Mint hatbox")
  expect aboard(tab) == 4
}

test "a tap on a tile doesn't also press a tool that it moves under the finger" {
  tab = open_on(narrow_phone)
  open_job(tab, jobs.wedding)
  tab.tap("Load Black hatbox")
  tile = tab.bounding_box("Load Picnic hamper")
  finger = BoundingBox { x: tile.x + 8.0, y: tile.y + 3.0, width: 1.0, height: 1.0 }
  press_along(tab, narrow_phone, "Load Picnic hamper", [(8.0, 3.0)])
  expect aboard(tab) == 2 and tab.bounding_box("Take off").overlaps(finger)
}

test "the arrow keys go to a case whose tile has been tapped, and not to the slider" {
  device = each(phone, laptop)
  tab = open_on(device)
  tab.focus("Try a slope")
  slide_on(tab, device, "Select Steamer trunk", 0.0)
  tab.press("right")
  expect middle(tab, "steamer_trunk") == "20 -119"
}

test "the arrow keys go to a case that's been pressed, and not to the control that was used before" {
  tab = open_tab("/")
  tab.focus(each("Try a slope", css("[role=tab][aria-selected=true]")))
  point_at(tab, 40.0, -119.0)
  tab.pointer_down()
  tab.pointer_up()
  tab.press("right")
  expect middle(tab, "steamer_trunk") == "20 -119"
}

test "a tap that slips on a case in the picture selects it and shifts it" {
  tab = open_on(phone)
  (stage, trunk) =
    (tab.bounding_box(css(".stage")), tab.bounding_box(css("[data-piece=steamer_trunk] .body")))
  (x, y) = (trunk.x + trunk.width / 2.0 - stage.x, trunk.y + trunk.height / 2.0 - stage.y)
  press_along(tab, phone, css(".stage"), [(x, y), (x - 8.0, y)])
  expect tab.texts(css(".tag strong")) == ["Steamer trunk, 38 kg"]
  expect place(tab, :steamer_trunk) == (10.0, 70.0) and safe_slopes(tab) == ["36%", "38%"]
  expect place(tab, :tan_suitcase) == (10.0, 0.0) and place(tab, :rose_hatbox) == (15.0, 40.0)
}

test "at any trial slope, a tap that slips on a case selects it and takes nothing off" {
  set_time_limit(120s)
  (device, slope) = each((laptop, -70), (laptop, 70), (phone, 0), (phone, 60))
  job = jobs.boat_train
  tab = open_on(device)
  show_pile(tab, job, job.answers[0])
  stage = tab.bounding_box(css(".stage"))
  for piece in job.luggage {
    tab.type("Try a slope", "{slope}")
    box = tab.bounding_box(css("[data-piece={piece.name}] .weight-mark"))
    (x, y) = (box.x + box.width / 2.0 - stage.x, box.y + box.height / 2.0 - stage.y)
    press_along(tab, device, css(".stage"), [
      (x, y),
      (if slope < 0 { x - 10.0 } else { x + 10.0 }, y),
    ])
    expect aboard(tab) == 9

    // Chromium aims a finger by upright boxes, so on a slope it can choose the next case.
    if slope == 0 or not device.is_touch { expect tab.has_text(css(".tag"), piece.title) }
    tab.press("ctrl+z")
  }
}

test "on a phone, a tap in any corner of the top case selects it, and the controls all work" {
  set_time_limit(120s)
  tab = open_on(phone)
  open_job(tab, jobs.boat_train)
  for _ in 0..9 { tab.press("h") }
  cage = tab.bounding_box(css("[data-piece=parrot] .body"))
  for x in [cage.x + 3.0, cage.x + cage.width - 3.0] {
    for y in [cage.y + 3.0, cage.y + cage.height - 3.0] {
      tab.tap("Select Valise")
      touch(tab, x, y)
      expect count(tab).ends_with("9 aboard + 0 waiting = 9")
      expect tab.texts(css(".tag strong")) == ["Parrot cage, 6 kg"]
    }
  }

  controls = tab.bounding_boxes(css(".stage button, #trial"))
  expect controls.size == 4 and controls.all(box => is_inside(box, phone.window()))
  for (button, left) in [("Undo", 8), ("Redo", 9), ("Clear the cart", 0)] {
    tab.tap(button)
    expect aboard(tab) == left
  }

  touch(tab, controls[3].x + controls[3].width - 2.0, controls[3].y + controls[3].height / 2.0)
  expect tab.value("Try a slope") == "70"
}

// A browser gives a touch to a button that's merely near it, and a tilted pile reaches the very
// top.
test "a touch along the top of the picture doesn't press the button that's next to it" {
  set_time_limit(120s)
  tab = open_on(phone)
  show_pile(tab, jobs.boat_train, jobs.boat_train.answers[0])
  tab.type("Try a slope", "{each(-40, 0, 20)}")
  (picture, clear) = (tab.bounding_box(css("#scene")), tab.bounding_box("Clear the cart"))
  for below in [1.0, 4.0, 8.0] {
    touch(tab, clear.x + clear.width - 8.0, max(picture.y, clear.y + clear.height) + below)
    expect aboard(tab) == 9
  }
}
