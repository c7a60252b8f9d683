// Ways to read the page back.
import json
import test_tabs { BoundingBox, BrowserTab, css, open_blank_tab, open_tab }
import ./cart
import ./jobs { Job }
import ./layout { Place }
import ./luggage { Piece }
import ./pile { Pile }

// The middle of a case in the picture, in centimeters right of the cart's middle and below the
// floor.
pub fn middle(tab: BrowserTab, piece: Str) -> Text {
  transform = tab.attribute(css("[data-piece={piece}]"), "transform") else ""
  (transform.strip_prefix("translate(") else "").strip_suffix(")") else ""
}

pub fn aboard(tab: BrowserTab) -> Int { tab.count(css(".aboard")) }

// How a case in the picture is turned and flipped, as in "rotate(90) scale(-1 1)".
pub fn pose(tab: BrowserTab, piece: Piece) -> Text {
  transform = tab.attribute(css("[data-piece={piece.name}] .picture"), "transform")
    else panic("the case isn't drawn")
  transform.cut_text(" translate").0
}

// A case's bottom left corner on the deck, read back from where its middle is drawn.
pub fn place(tab: BrowserTab, piece: Piece) -> (F64, F64) {
  [x, y] = middle(tab, piece.name).split(' ').list().filter_map(it => it.to_float())
    else panic("the case isn't drawn")
  is_upright =
    pose(tab, piece).starts_with("rotate(0)") or pose(tab, piece).starts_with("rotate(180)")
  (width, height) = if is_upright {
    (piece.width, piece.height)
  } else {
    (piece.height, piece.width)
  }

  (x + 50.0 - F64(width) / 2.0, -y - 24.0 - F64(height) / 2.0)
}

pub fn is_drawn(tab: BrowserTab, piece: Piece) -> Bool {
  tab.count(css("[data-piece={piece.name}]")) > 0
}

// Each case that's in the picture, with its place and its pose.
pub fn drawn_pile(tab: BrowserTab) -> List<Text> {
  drawn = Piece.all.filter(piece => is_drawn(tab, piece))
  drawn.map(piece => "{piece.name} {middle(tab, piece.name)} {pose(tab, piece)}")
}

// The picture has just this pile's cases, each in its place.
pub fn shows_pile(tab: BrowserTab, pile: Pile) -> Bool {
  aboard(tab) == pile.cases.size
    and pile.cases.all(it => middle(tab, it.piece().name) == cart.middle_of(it).text())
}

pub fn caption(tab: BrowserTab) -> Text { tab.texts(css(".caption")).join("") }

// The pieces that have the yellow outline, in alphabetical order.
pub fn outlined(tab: BrowserTab) -> List<Text> {
  names = Piece.all.map(piece => Text(piece.name))
  names.filter(name => tab.count(css("[data-member={name}]")) > 0).sorted()
}

// The selector of a job's tab in the header.
pub fn job_tab(job: Job) -> Text {
  "[role=tab]:nth-child({1 + (jobs.all.find(job) else panic("there's no such job"))})"
}

pub fn open_job(tab: BrowserTab, job: Job) { tab.click(css(job_tab(job))) }

pub fn count(tab: BrowserTab) -> Text { tab.texts(css(".count")).join("") }

// First Day's count as it opens, after going back from that pile, and with the last case loaded.
pub const first_trip = "Trip 1 of 2: 0 delivered + 0 spilled + 3 aboard + 1 waiting = 4"
pub const second_trip = "Trip 2 of 2: 1 delivered + 2 spilled + 0 aboard + 1 waiting = 4"
pub const second_trip_loaded = "Trip 2 of 2: 1 delivered + 2 spilled + 1 aboard + 0 waiting = 4"

pub fn notices(tab: BrowserTab) -> List<Text> { tab.texts(css(".toast > span")) }

// What's saved for one job. With no settled trips, it's as it was before a job could have any.
pub fn saved_text(job: Job, places: [Place], settled: [List<Place>] = []) -> Text {
  title = json.encode(job.title)
  trips = if settled.is_empty() { "" } else { ", \"settled\": \{{title}: {json.encode(settled)}}" }
  "\{\"open_job\": {title}, \"piles\": \{{title}: {json.encode(places)}}{trips}}"
}

// Opens the page on a job, with this pile and these settled trips saved from an earlier visit.
pub fn tab_with(job: Job, places: [Place], settled: [List<Place>] = []) -> BrowserTab {
  tab = open_tab("/")
  tab.store(:local, "luggage-cart", saved_text(job, places, settled))
  tab.reload()
  tab
}

// A window, and whether it has a touch screen, which makes the controls bigger.
pub data Device { width: Int, height: Int, is_touch: Bool = false }

pub const phone = Device { width: 390, height: 800, is_touch: true }
pub const tablet = Device { width: 1280, height: 800, is_touch: true }
pub const laptop = Device { width: 1366, height: 768 }

pub const short_windows: List<Device> = [
  Device { width: 932, height: 430, is_touch: true },
  Device { width: 915, height: 412, is_touch: true },
  Device { width: 896, height: 414, is_touch: true },
  Device { width: 960, height: 540 },
  Device { width: 900, height: 600 },
]

// The widths and heights of some windows that are very narrow, tall or wide.
pub const odd_shapes: List<(Int, Int)> = [
  (340, 760), (890, 400), (900, 1600), (2560, 600), (7680, 400),
]

pub fn Device.window(self) -> BoundingBox {
  BoundingBox { x: 0.0, y: 0.0, width: F64(@width), height: F64(@height) }
}

pub fn is_inside(box: BoundingBox, outer: BoundingBox) -> Bool {
  outer.x <= box.x <= outer.x + outer.width - box.width
    and outer.y <= box.y <= outer.y + outer.height - box.height
}

pub fn open_on(device: Device) -> BrowserTab {
  tab = open_blank_tab()
  if device.is_touch { tab.add_touch_screen() }
  tab.resize(device.width, device.height)
  tab.visit("/")
  tab
}

// Opens a job with this pile, in a tab that's already open. It's quicker than a reload.
pub fn show_pile(tab: BrowserTab, job: Job, places: [Place]) {
  open_job(tab, job)
  tab.store(:local, "luggage-cart", saved_text(job, places))
}

// Moves the mouse over the picture. The point is in centimeters, as `middle` gives them.
pub fn point_at(tab: BrowserTab, x: F64, y: F64) { tab.point_at(css("#scene"), x, y) }

// Drags First Day's waiting case off the shelf, and holds it away from the cart.
pub fn hold_mint_hatbox(tab: BrowserTab) {
  tab.hover("Load Mint hatbox")
  tab.pointer_down()
  point_at(tab, 160.0, -100.0)
}

// Presses at the first of these points, slides through the rest, and lets go. They're in pixels
// from the target's top left corner.
pub fn press_along(tab: BrowserTab, device: Device, target: Str, path: [(F64, F64)]) {
  for step, (x, y) in path {
    if not device.is_touch {
      tab.point_at(target, x, y)
      if step == 0 { tab.pointer_down() }
    } else if step == 0 {
      tab.finger_down(target, x, y)
    } else {
      tab.finger_move(target, x, y)
    }
  }

  if device.is_touch { tab.finger_up() } else { tab.pointer_up() }
}

pub fn safe_slopes(tab: BrowserTab) -> List<Text> { tab.texts(css(".limit .figure")) }

// Follows the head porter to the end of this trip. His only notices are of cases that came off.
pub fn take_every_hint(tab: BrowserTab) {
  while not tab.is_disabled("Hint") {
    tab.click("Hint")
    expect notices(tab).all(notice => notice.contains("back to the shelf"))
  }
}

pub fn roll_to_the_end(tab: BrowserTab) {
  tab.click("Roll the cart")
  tab.click("Skip")
}

pub fn roll_and_go_back(tab: BrowserTab) {
  roll_to_the_end(tab)
  tab.click("Go back for the rest")
}

// Restacks the first job with the heaviest case at the bottom.
pub fn stack_sensibly(tab: BrowserTab) {
  tab.click("Clear the cart")
  for name in ["Steamer trunk", "Tan suitcase", "Mint hatbox", "Rose hatbox"] {
    tab.click("Load {name}")
  }
}
