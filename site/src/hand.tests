import random
import test_tabs { BoundingBox, BrowserTab, css, open_tab }
import ./helpers { jumbled }
import ./jobs
import ./layout { Place }
import ./page_helpers { Device, aboard, caption, count, drawn_pile, laptop, middle, odd_shapes, open_job, open_on, phone, pose, press_along, safe_slopes, saved_text, show_pile, shows_pile, tab_with, tablet }

with test_tabs

// The point is in centimeters, as the picture's own coordinates are.
fn point_at(tab: BrowserTab, x: F64, y: F64) { tab.point_at(css("#scene"), x, y) }

fn hold_mint_hatbox(tab: BrowserTab) {
  tab.hover("Load Mint hatbox")
  tab.pointer_down()
  point_at(tab, 160.0, -100.0)
}

test "a case dragged from the shelf follows the pointer, and then snaps to the deck" {
  tab = open_tab("/")
  hold_mint_hatbox(tab)
  expect tab.count(css(".in-hand")) == 1 and aboard(tab) == 3
  point_at(tab, 43.0, -45.0)
  expect tab.count(css(".in-hand")) == 0 and middle(tab, "mint_hatbox") == "42.5 -36.5"
  tab.pointer_up()
  expect middle(tab, "mint_hatbox") == "42.5 -36.5"
  tab.click("Undo")
  expect aboard(tab) == 3 and tab.is_disabled("Undo")
}

test "a case that's let go away from the cart stays on the shelf" {
  tab = open_tab("/")
  hold_mint_hatbox(tab)
  tab.pointer_up()
  expect aboard(tab) == 3 and tab.is_disabled("Undo") and tab.count(css(".in-hand")) == 0
  hold_mint_hatbox(tab)
  tab.hover("Load Mint hatbox")
  tab.pointer_up()
  expect aboard(tab) == 3
}

test "a case can be turned on the way, but nothing else interrupts a drag" {
  tab = open_tab("/")
  hold_mint_hatbox(tab)
  point_at(tab, 43.0, -45.0)
  tab.press("r")
  tab.press("backspace")
  tab.pointer_up()
  expect middle(tab, "mint_hatbox") == "42.5 -41.5"
}

test "a case can be flipped on the way" {
  tab = open_tab("/")
  hold_mint_hatbox(tab)
  point_at(tab, 43.0, -45.0)
  tab.press("f")
  tab.pointer_up()
  expect pose(tab, :mint_hatbox) == "rotate(0) scale(-1 1)"
}

test "a case is held where it was grabbed, and brings what it carries" {
  tab = open_tab("/")
  point_at(tab, -35.0, -30.0)
  tab.pointer_down()
  point_at(tab, -25.0, -30.0)
  tab.pointer_up()
  expect middle(tab, "tan_suitcase") == "0 -44" and middle(tab, "steamer_trunk") == "25 -119"
}

test "dragging a case off takes its load off too, and Escape puts both back" {
  tab = open_tab("/")
  point_at(tab, -15.0, -79.0)
  tab.pointer_down()
  point_at(tab, 160.0, -79.0)
  expect aboard(tab) == 1
  tab.press("escape")
  tab.pointer_up()
  expect aboard(tab) == 3 and tab.is_disabled("Undo")

  point_at(tab, -15.0, -79.0)
  tab.pointer_down()
  point_at(tab, 160.0, -79.0)
  tab.pointer_up()
  expect aboard(tab) == 1 and tab.is_visible("Load Steamer trunk")
}

test "a finger drags a case off and on again, and an interrupted touch changes nothing" {
  tab = open_on(tablet)
  picture = css("#scene")
  tab.finger_down(picture, 15.0, -119.0)
  tab.finger_move(picture, 150.0, -119.0)
  expect aboard(tab) == 2
  tab.cancel_touch()
  expect middle(tab, "steamer_trunk") == "15 -119"

  tab.finger_down(picture, 15.0, -119.0)
  tab.finger_move(picture, 150.0, -119.0)
  tab.finger_move(picture, 0.0, -119.0)
  tab.finger_up()
  expect middle(tab, "steamer_trunk") == "0 -119"
  tab.tap("Load Mint hatbox")
  expect aboard(tab) == 4
}

test "the arrow keys go to a case that's been pressed, and not to the control that was used before" {
  tab = open_tab("/")
  tab.focus(each("Try a slope", css("[role=tab][aria-selected=true]")))
  point_at(tab, 40.0, -119.0)
  tab.pointer_down()
  tab.pointer_up()
  tab.press("right")
  expect middle(tab, "steamer_trunk") == "20 -119"
}

test "a drag levels a tilted cart, and the forecast follows it before the drop" {
  tab = open_tab("/")
  tab.type("Try a slope", "10")
  hold_mint_hatbox(tab)
  expect tab.value("Try a slope") == "0"
  point_at(tab, 43.0, -160.0)
  expect tab.texts(css(".tag strong")) == ["Mint hatbox, 4 kg"]

  // The rose hatbox now carries two, and their weight is 3.42 inside its corner and 48.98 up.
  expect tab.count(css(".groups li")) == 4 and tab.texts(css("#safe-front .figure")) == ["6%"]
  expect caption(tab)
    == "The rose hatbox and the 2 cases on it will tip forward on the Palm Court ramp, at 7% downhill."
}

test "a case that's dragged too far is shown going over before the drop" {
  tab = open_tab("/")
  point_at(tab, 15.0, -119.0)
  tab.pointer_down()
  point_at(tab, 30.0, -119.0)
  expect tab.texts(css(".tipping text")) == ["38 kg"]
}

test "a finger keeps hold of a case while a neighbor that's going over is drawn in front of it" {
  tab = open_on(tablet)
  picture = css("#scene")

  // The trunk can't stand once it's flipped, and the hatbox is loaded after it.
  for step in ["Select Steamer trunk", "Flip", "Load Mint hatbox"] { tab.tap(step) }
  tab.finger_down(picture, -2.5, -156.5)
  tab.finger_move(picture, 60.0, -100.0)
  tab.finger_move(picture, 43.0, -45.0)
  expect tab.texts(css(".aboard text")) == ["14 kg", "3 kg", "4 kg", "38 kg"]
  tab.finger_move(picture, 53.0, -45.0)
  tab.finger_up()
  expect middle(tab, "mint_hatbox") == "52.5 -36.5"
}

test "a case from the pile can be turned on the way too, and one undo takes back the whole drag" {
  tab = open_tab("/")
  point_at(tab, 15.0, -119.0)
  tab.pointer_down()
  point_at(tab, -15.0, -135.0)
  tab.press("r")
  tab.pointer_up()
  expect middle(tab, "steamer_trunk") == "-15 -139"
  tab.click("Undo")
  expect middle(tab, "steamer_trunk") == "15 -119"
}

test "a turn between the press and the first move isn't forgotten" {
  tab = open_tab("/")
  point_at(tab, 15.0, -119.0)
  tab.pointer_down()
  tab.press("r")
  point_at(tab, -15.0, -135.0)
  tab.press("r")
  tab.pointer_up()
  expect tab.count(css("[data-piece=steamer_trunk] [transform^='rotate(180)']")) == 1
}

test "the space bar doesn't load a case behind its own drag" {
  tab = open_tab("/")
  hold_mint_hatbox(tab)
  tab.press("space")
  expect tab.count(css(".in-hand")) == 1
  tab.press("escape")
  tab.pointer_up()
  expect aboard(tab) == 3 and tab.is_disabled("Undo")
}

test "a second finger on the pile doesn't take the selection from the case in hand" {
  tab = open_on(tablet)
  tab.finger_down(css("#scene"), 15.0, -119.0)
  tab.finger_move(css("#scene"), 0.0, -119.0)
  tab.finger_down(css("#scene"), -10.0, -40.0, finger: 2)
  tab.finger_up(finger: 2)
  tab.finger_up()
  expect tab.texts(css(".tag strong")) == ["Steamer trunk, 38 kg"]
}

const keys: List<Text> = [
  "space", "enter", "r", "f", "left", "right", "up", "down", "backspace", "ctrl+z", "ctrl+shift+z",
  "h", "g", "p",
]

test "no key changes the pile during a drag, so Escape leaves it as it was" {
  set_time_limit(120s)
  tab = open_tab("/")
  tab.click("Select Steamer trunk")
  tab.click("Move left")
  before = drawn_pile(tab)
  tab.hover(each("Load Mint hatbox", "Select Rose hatbox"))
  tab.pointer_down()
  point_at(tab, 43.0, -45.0)
  for key in keys { tab.press(key) }
  tab.press("escape")
  tab.pointer_up()
  expect drawn_pile(tab) == before
}

test "no second finger changes the pile, the selection or the slope during a drag" {
  set_time_limit(120s)
  tab = open_on(tablet)
  before = drawn_pile(tab)
  tab.finger_down(css("#scene"), 15.0, -119.0)
  tab.finger_move(css("#scene"), 0.0, -119.0)
  for box in tab.bounding_boxes(css("main button, main input, main li, .aboard")) {
    tab.finger_down(css("html"), box.x + box.width * 0.7, box.y + box.height / 2.0, finger: 2)
    tab.finger_up(finger: 2)
  }

  expect tab.texts(css(".tag strong, output")) == ["level", "Steamer trunk, 38 kg"]
  tab.cancel_touch()
  expect drawn_pile(tab) == before
}

test "a case in hand with no room for a quarter turn gets a half turn, and the page says so" {
  tab = tab_with(jobs.boat_train, jobs.boat_train.answers[0])
  point_at(tab, 15.0, -34.0)
  tab.pointer_down()
  point_at(tab, 5.0, -34.0)
  tab.press("r")
  tab.pointer_up()
  expect tab.count(css("[data-piece=trombone] [transform^='rotate(0)']")) == 1
  expect tab.is_visible("There's no room for a quarter turn, so that was a half turn.")
}

test "each case of a full cart turns and flips the same way in hand as it does when it's selected" {
  set_time_limit(120s)
  job = jobs.boat_train
  tab = tab_with(job, job.answers[0])
  key = each("r", "f")
  for piece in job.luggage {
    tab.click("Select {piece.title}")
    tab.press(key)
    selected = pose(tab, piece)
    tab.press("ctrl+z")
    expect pose(tab, piece) != selected

    tab.pointer_down()
    point_at(tab, 0.0, -100.0)
    tab.press(key)
    expect pose(tab, piece) == selected
    tab.press("escape")
    tab.pointer_up()
  }
}

test "in a low window or a tall one, a case lands where it's dropped" {
  tab = open_tab("/")
  (width, height) = each((3440, 600), (900, 1600))
  tab.resize(width, height)
  hold_mint_hatbox(tab)
  point_at(tab, 52.5, -156.5)
  tab.pointer_up()
  expect middle(tab, "mint_hatbox") == "52.5 -156.5"
}

test "in a window of any shape, a case follows the pointer" {
  tab = open_tab("/")
  (width, height) = odd_shapes[each(0..odd_shapes.size)]
  tab.resize(width, height)
  point_at(tab, 15.0, -119.0)
  tab.pointer_down()
  point_at(tab, -30.0, -119.0)
  tab.pointer_up()
  expect middle(tab, "steamer_trunk") == "-30 -119"
}

test "a case that's dropped on a cart with no room for it goes back, and the page says so" {
  tab = open_tab("/")
  open_job(tab, jobs.boat_train)
  for name in ["Wardrobe trunk", "Sea chest", "Trombone case", "Tan suitcase"] {
    tab.click("Load {name}")
  }

  tab.hover("Load Steamer trunk")
  tab.pointer_down()
  point_at(tab, 0.0, -100.0)
  expect tab.count(css(".in-hand")) == 1
  tab.pointer_up()
  expect tab.is_visible(
    "There's no room for the steamer trunk. Try stacking the others differently."
  )
  expect aboard(tab) == 4 and tab.count(css(".in-hand")) == 0
  tab.click("Undo")
  expect aboard(tab) == 3
}

// Each case takes exactly 35% downhill, so the one that was set down first goes first.
fn tied_tab() -> BrowserTab {
  tab_with(jobs.milliner, [
    Place { piece: :tan_suitcase, x: 0, y: 0, turns: 1 },
    Place { piece: :rose_hatbox, x: 75, y: 0, turns: 1 },
  ])
}

const suitcase_goes = "The tan suitcase will tip forward on the Ballroom ramp, at 36% downhill."
const hatbox_goes = "The rose hatbox will tip forward on the Ballroom ramp, at 36% downhill."

test "a case that's dragged and put back changes neither the forecast nor what can be undone" {
  tab = tied_tab()
  expect caption(tab) == suitcase_goes
  point_at(tab, -30.0, -54.0)
  tab.pointer_down()
  point_at(tab, -20.0, -54.0)
  expect caption(tab) == hatbox_goes
  point_at(tab, -30.0, -54.0)
  expect caption(tab) == suitcase_goes
  tab.pointer_up()
  expect caption(tab) == suitcase_goes and tab.is_disabled("Undo")
}

test "a case that's really moved or flipped counts as set down again, even if it's then restored" {
  tab = tied_tab()
  if each(false, true) {
    for (from, to) in [(-30.0, -20.0), (-20.0, -30.0)] {
      point_at(tab, from, -54.0)
      tab.pointer_down()
      point_at(tab, to, -54.0)
      tab.pointer_up()
    }
  } else {
    for step in ["Select Tan suitcase", "Flip", "Flip"] { tab.click(step) }
  }

  expect middle(tab, "tan_suitcase") == "-30 -54" and caption(tab) == hatbox_goes
}

test "after any detour, putting any case back saves nothing and keeps what could be redone" {
  set_time_limit(120s)
  job = jobs.first_day
  tab = tab_with(job, job.answers[0])
  for step in ["Clear the cart", "Undo"] { tab.click(step) }
  saved = tab.stored(:local, "luggage-cart")
  presses = each("", "f f", "r r r r", "r f r f")
  for placed in layout.stack(job.answers[0]).cases {
    start = cart.middle_of(placed)
    point_at(tab, start.x, start.y)
    tab.pointer_down()
    point_at(tab, 160.0, -100.0)
    for key in presses.words() { tab.press(key) }
    point_at(tab, start.x, start.y)
    tab.pointer_up()
    expect tab.stored(:local, "luggage-cart") == saved
    expect tab.is_disabled("Undo") and not tab.is_disabled("Redo")
  }
}

// Presses the middle of a tile, slides this many pixels along the shelf, and lets go.
fn slide_on(tab: BrowserTab, device: Device, tile: Str, pixels: F64) {
  box = tab.bounding_box(tile)
  (x, y) = (box.width / 2.0, box.height / 2.0)
  press_along(tab, device, tile, [(x, y), (x + pixels, y)])
}

test "a tap that slips on the tile of a case that's aboard just selects it" {
  device = each(phone, laptop)
  tab = open_on(device)
  before = drawn_pile(tab)
  slide_on(tab, device, "Select Tan suitcase", each(6.0, 10.0))
  expect drawn_pile(tab) == before and tab.is_disabled("Undo")
  expect tab.texts(css(".tag strong")) == ["Tan suitcase, 14 kg"]
  expect safe_slopes(tab) == ["46%", "17%"]
}

test "a tap that slips on a waiting case's tile loads it where a clean tap would, in one step" {
  device = each(phone, laptop)
  tab = open_on(device)
  before = drawn_pile(tab)
  slide_on(tab, device, "Load Mint hatbox", each(6.0, 10.0))
  expect count(tab).ends_with("4 aboard + 0 waiting = 4")
  slipped = drawn_pile(tab)
  tab.click("Undo")
  expect drawn_pile(tab) == before and tab.is_disabled("Undo")
  slide_on(tab, device, "Load Mint hatbox", 0.0)
  expect drawn_pile(tab) == slipped
}

test "a longer drag along the shelf takes a case off, with all that it carries" {
  device = each(phone, laptop)
  tab = open_on(device)
  slide_on(tab, device, "Select Tan suitcase", each(11.0, 40.0))
  expect aboard(tab) == 0
}

// A press that wanders about, and never gets more than 10 px from where it began.
fn wandering(x: F64, y: F64, edit rng: random.Rng) -> List<(F64, F64)> {
  var path: List<(F64, F64)> = [(x, y)]
  for _ in 0..rng.below(3) {
    slip = Point { x: F64(1 + rng.below(10)), y: 0.0 }.rotated(F64(rng.below(360)))
    path.push((x + slip.x, y + slip.y))
  }

  path
}

// On this one a tap can add a line to the caption, which moves the tools under the finger.
const narrow_phone = Device { width: 320, height: 1100, is_touch: true }

test "wherever a press on a tile begins and slips, it selects that case, loads it and moves no other" {
  set_time_limit(120s)
  (device, job) = (each(narrow_phone, laptop), each(jobs.professor, jobs.wedding, jobs.winter))
  tab = open_on(device)
  var rng = random.new(u64(job.luggage.size))
  var pile = jumbled(job.luggage, 5)
  show_pile(tab, job, layout.of(pile))
  for piece in job.luggage {
    tile = css(".tile[aria-label$=' {piece.title}']")
    box = tab.bounding_box(tile)
    x = [3.0, box.width / 2.0, box.width - 3.0][rng.below(3)]
    y = [3.0, box.height / 2.0, box.height - 3.0][rng.below(3)]
    press_along(tab, device, tile, wandering(x, y, edit rng))
    if not pile.has(piece) { pile = moves.load(pile, piece) else pile }
    expect shows_pile(tab, pile)
    expect tab.has_text(css(".tag"), piece.title) == pile.has(piece)
  }
}

test "a tap on a tile doesn't also press a tool that it moves under the finger" {
  tab = open_on(narrow_phone)
  open_job(tab, jobs.wedding)
  tab.tap("Load Black hatbox")
  tile = tab.bounding_box("Load Picnic hamper")
  finger = BoundingBox { x: tile.x + 8.0, y: tile.y + 3.0, width: 1.0, height: 1.0 }
  press_along(tab, narrow_phone, "Load Picnic hamper", [(8.0, 3.0)])
  expect aboard(tab) == 2 and tab.bounding_box("Take off").overlaps(finger)
}

test "the arrow keys go to a case whose tile has been tapped, and not to the slider" {
  device = each(phone, laptop)
  tab = open_on(device)
  tab.focus("Try a slope")
  slide_on(tab, device, "Select Steamer trunk", 0.0)
  tab.press("right")
  expect middle(tab, "steamer_trunk") == "20 -119"
}

test "at any trial slope, a tap that slips on a case selects it and takes nothing off" {
  set_time_limit(120s)
  (device, slope) = each((laptop, -70), (laptop, 70), (phone, 0), (phone, 60))
  job = jobs.boat_train
  tab = open_on(device)
  show_pile(tab, job, job.answers[0])
  stage = tab.bounding_box(css(".stage"))
  for piece in job.luggage {
    tab.type("Try a slope", "{slope}")
    box = tab.bounding_box(css("[data-piece={piece.name}] .weight-mark"))
    (x, y) = (box.x + box.width / 2.0 - stage.x, box.y + box.height / 2.0 - stage.y)
    press_along(tab, device, css(".stage"), [
      (x, y),
      (if slope < 0 { x - 10.0 } else { x + 10.0 }, y),
    ])
    expect aboard(tab) == 9

    // Chromium aims a finger by upright boxes, so on a slope it can choose the next case.
    if slope == 0 or not device.is_touch { expect tab.has_text(css(".tag"), piece.title) }
    tab.press("ctrl+z")
  }
}

test "a click that slips off the edge of a tile is still a tap on that tile" {
  narrow = Device { width: 390, height: 800 }
  tab = open_on(narrow)

  // These end in the gap, on the next tile, and on a tool that's disabled.
  (from, to) =
    each(((1.0, 30.0), (-2.0, 30.0)), ((1.0, 30.0), (-8.0, 30.0)), ((30.0, 1.0), (30.0, -9.0)))
  press_along(tab, narrow, "Load Mint hatbox", [from, to])
  expect aboard(tab) == 4 and tab.texts(css(".tag strong")) == ["Mint hatbox, 4 kg"]
}

test "a press on a tile that strays more than 10 px is a drag, even if it comes back" {
  device = each(phone, laptop)
  tab = open_on(device)
  press_along(tab, device, "Load Mint hatbox", [(30.0, 30.0), (38.0, 38.0), (30.0, 30.0)])
  expect aboard(tab) == 3 and tab.is_disabled("Undo")
}

// Takes the head porter's pile for The Professor, and holds its bottom case well away from the
// cart.
fn hold_clock_away() -> BrowserTab {
  tab = open_on(laptop)
  open_job(tab, jobs.professor)
  for _ in 0..6 { tab.press("h") }
  point_at(tab, 0.0, -39.0)
  tab.pointer_down()
  point_at(tab, 190.0, -100.0)
  tab
}

test "a case that's turned while it's dragged away still takes its whole load off" {
  tab = hold_clock_away()
  tab.press("r")
  expect aboard(tab) == 0 and count(tab).ends_with("0 aboard + 6 waiting = 6")
  is_dropped = each(true, false)
  if not is_dropped { tab.press("escape") }
  tab.pointer_up()
  if is_dropped {
    expect aboard(tab) == 0 and count(tab).ends_with("0 aboard + 6 waiting = 6")
    tab.click("Undo")
  }

  expect shows_pile(tab, layout.stack(jobs.professor.answers[0]))
  expect safe_slopes(tab) == ["85%", "101%"]

  // The step before is the last hint.
  tab.click("Undo")
  expect aboard(tab) == 5
}

test "a case that's turned away from the cart and brought back keeps every case aboard" {
  tab = hold_clock_away()
  tab.press("r")
  point_at(tab, 0.0, -79.0)
  tab.pointer_up()
  clock = tab.bounding_box(css("[data-piece=clock] .body"))
  expect aboard(tab) == 6 and clock.height > clock.width
}

test "however a case is turned and flipped away from the cart, the page shows what Take off leaves" {
  set_time_limit(120s)
  job = each(jobs.professor, jobs.boat_train)
  pile = layout.stack(job.answers[0])
  tab = open_on(laptop)
  show_pile(tab, job, job.answers[0])
  for placed in pile.cases {
    rest = moves.without(pile, placed.piece())
    if rest.cases.size == pile.cases.size - 1 { continue }
    start = cart.middle_of(placed)
    point_at(tab, start.x, start.y)
    tab.pointer_down()
    point_at(tab, 190.0, -100.0)
    for key in "r r r f r r r".words() {
      tab.press(key)
      expect aboard(tab) == rest.cases.size
    }

    tab.pointer_up()
    expect shows_pile(tab, rest)
    tab.press("ctrl+z")
  }
}

test "a drag ends if another tab changes what the case carries, and only then" {
  (job, is_on_it) = (jobs.first_day, each(true, false))
  tab = open_tab("/")
  point_at(tab, 15.0, -119.0)
  tab.pointer_down()
  point_at(tab, 160.0, -100.0)
  (x, y) = if is_on_it { (30, 120) } else { (75, 0) }
  changed = job.start + [Place { piece: :mint_hatbox, x, y }]
  tab.store(:local, "luggage-cart", saved_text(job, changed))
  tab.pointer_up()
  pile = layout.stack(changed)
  expect pile.cases.size == 4
  expect shows_pile(tab, if is_on_it { pile } else { moves.without(pile, :steamer_trunk) })
}
