// What happens while a case is in hand.
import test_tabs { css, open_tab }
import ./jobs
import ./layout { Place }
import ./moves
import ./page_helpers {
  aboard, caption, drawn_pile, hold_mint_hatbox, middle, odd_shapes, open_on, point_at, pose,
  saved_text, shows_pile, tab_with, tablet,
}

with test_tabs

const keys: List<Text> = [
  "space", "enter", "r", "f", "left", "right", "up", "down", "backspace", "ctrl+z", "ctrl+shift+z",
  "h", "g", "p",
]

test "a case can be turned on the way, but nothing else interrupts a drag" {
  tab = open_tab("/")
  hold_mint_hatbox(tab)
  point_at(tab, 43.0, -45.0)
  tab.press("r")
  tab.press("backspace")
  tab.pointer_up()
  expect middle(tab, "mint_hatbox") == "42.5 -41.5"
}

test "a case can be flipped on the way" {
  tab = open_tab("/")
  hold_mint_hatbox(tab)
  point_at(tab, 43.0, -45.0)
  tab.press("f")
  tab.pointer_up()
  expect pose(tab, :mint_hatbox) == "rotate(0) scale(-1 1)"
}

test "a case is held where it was grabbed, and brings what it carries" {
  tab = open_tab("/")
  point_at(tab, -35.0, -30.0)
  tab.pointer_down()
  point_at(tab, -25.0, -30.0)
  tab.pointer_up()
  expect middle(tab, "tan_suitcase") == "0 -44" and middle(tab, "steamer_trunk") == "25 -119"
}

test "a finger drags a case off and on again, and an interrupted touch changes nothing" {
  tab = open_on(tablet)
  picture = css("#scene")
  tab.finger_down(picture, 15.0, -119.0)
  tab.finger_move(picture, 150.0, -119.0)
  expect aboard(tab) == 2
  tab.cancel_touch()
  expect middle(tab, "steamer_trunk") == "15 -119"

  tab.finger_down(picture, 15.0, -119.0)
  tab.finger_move(picture, 150.0, -119.0)
  tab.finger_move(picture, 0.0, -119.0)
  tab.finger_up()
  expect middle(tab, "steamer_trunk") == "0 -119"
  tab.tap("Load Mint hatbox")
  expect aboard(tab) == 4
}

test "a drag levels a tilted cart, and the forecast follows it before the drop" {
  tab = open_tab("/")
  tab.type("Try a slope", "10")
  hold_mint_hatbox(tab)
  expect tab.value("Try a slope") == "0"
  point_at(tab, 43.0, -160.0)
  expect tab.texts(css(".tag strong")) == ["Mint hatbox, 4 kg"]

  // The rose hatbox now carries two, and their weight is 3.42 inside its corner and 48.98 up.
  expect tab.count(css(".groups li")) == 4 and tab.texts(css("#safe-front .figure")) == ["6%"]
  expect caption(tab)
    == "The rose hatbox and the 2 cases on it will tip forward on the Palm Court ramp, at 7% downhill."
}

test "a case that's dragged too far is shown going over before the drop" {
  tab = open_tab("/")
  point_at(tab, 15.0, -119.0)
  tab.pointer_down()
  point_at(tab, 30.0, -119.0)
  expect tab.texts(css(".tipping text")) == ["38 kg"]
}

test "a finger keeps hold of a case while a neighbor that's going over is drawn in front of it" {
  tab = open_on(tablet)
  picture = css("#scene")

  // The trunk can't stand once it's flipped, and the hatbox is loaded after it.
  for step in ["Select Steamer trunk", "Flip", "Load Mint hatbox"] { tab.tap(step) }
  tab.finger_down(picture, -2.5, -156.5)
  tab.finger_move(picture, 60.0, -100.0)
  tab.finger_move(picture, 43.0, -45.0)
  expect tab.texts(css(".aboard text")) == ["14 kg", "3 kg", "4 kg", "38 kg"]
  tab.finger_move(picture, 53.0, -45.0)
  tab.finger_up()
  expect middle(tab, "mint_hatbox") == "52.5 -36.5"
}

test "a case from the pile can be turned on the way too, and one undo takes back the whole drag" {
  tab = open_tab("/")
  point_at(tab, 15.0, -119.0)
  tab.pointer_down()
  point_at(tab, -15.0, -135.0)
  tab.press("r")
  tab.pointer_up()
  expect middle(tab, "steamer_trunk") == "-15 -139"
  tab.click("Undo")
  expect middle(tab, "steamer_trunk") == "15 -119"
}

test "a turn between the press and the first move isn't forgotten" {
  tab = open_tab("/")
  point_at(tab, 15.0, -119.0)
  tab.pointer_down()
  tab.press("r")
  point_at(tab, -15.0, -135.0)
  tab.press("r")
  tab.pointer_up()
  expect tab.count(css("[data-piece=steamer_trunk] [transform^='rotate(180)']")) == 1
}

test "the space bar doesn't load a case behind its own drag" {
  tab = open_tab("/")
  hold_mint_hatbox(tab)
  tab.press("space")
  expect tab.count(css(".in-hand")) == 1
  tab.press("escape")
  tab.pointer_up()
  expect aboard(tab) == 3 and tab.is_disabled("Undo")
}

test "a second finger on the pile doesn't take the selection from the case in hand" {
  tab = open_on(tablet)
  tab.finger_down(css("#scene"), 15.0, -119.0)
  tab.finger_move(css("#scene"), 0.0, -119.0)
  tab.finger_down(css("#scene"), -10.0, -40.0, finger: 2)
  tab.finger_up(finger: 2)
  tab.finger_up()
  expect tab.texts(css(".tag strong")) == ["Steamer trunk, 38 kg"]
}

test "no key changes the pile during a drag, so Escape leaves it as it was" {
  set_time_limit(120s)
  tab = open_tab("/")
  tab.click("Select Steamer trunk")
  tab.click("Move left")
  before = drawn_pile(tab)
  tab.hover(each("Load Mint hatbox", "Select Rose hatbox"))
  tab.pointer_down()
  point_at(tab, 43.0, -45.0)
  for key in keys { tab.press(key) }
  tab.press("escape")
  tab.pointer_up()
  expect drawn_pile(tab) == before
}

test "no second finger changes the pile, the selection or the slope during a drag" {
  set_time_limit(120s)
  tab = open_on(tablet)
  before = drawn_pile(tab)
  tab.finger_down(css("#scene"), 15.0, -119.0)
  tab.finger_move(css("#scene"), 0.0, -119.0)
  for box in tab.bounding_boxes(css("main button, main input, main li, .aboard")) {
    tab.finger_down(css("html"), box.x + box.width * 0.7, box.y + box.height / 2.0, finger: 2)
    tab.finger_up(finger: 2)
  }

  expect tab.texts(css(".tag strong, output")) == ["level", "Steamer trunk, 38 kg"]
  tab.cancel_touch()
  expect drawn_pile(tab) == before
}

test "a case in hand with no room for a quarter turn gets a half turn, and the page says so" {
  tab = tab_with(jobs.boat_train, jobs.boat_train.answers[0])
  point_at(tab, 15.0, -34.0)
  tab.pointer_down()
  point_at(tab, 5.0, -34.0)
  tab.press("r")
  tab.pointer_up()
  expect tab.count(css("[data-piece=trombone] [transform^='rotate(0)']")) == 1
  expect tab.is_visible("There's no room for a quarter turn, so that was a half turn.")
}

test "each case of a full cart turns and flips the same way in hand as it does when it's selected" {
  set_time_limit(120s)
  job = jobs.boat_train
  tab = tab_with(job, job.answers[0])
  key = each("r", "f")
  for piece in job.luggage {
    tab.click("Select {piece.title}")
    tab.press(key)
    selected = pose(tab, piece)
    tab.press("ctrl+z")
    expect pose(tab, piece) != selected

    tab.pointer_down()
    point_at(tab, 0.0, -100.0)
    tab.press(key)
    expect pose(tab, piece) == selected
    tab.press("escape")
    tab.pointer_up()
  }
}

test "in a window of any shape, a case follows the pointer" {
  tab = open_tab("/")
  (width, height) = odd_shapes[each(0..odd_shapes.size)]
  tab.resize(width, height)
  point_at(tab, 15.0, -119.0)
  tab.pointer_down()
  point_at(tab, -30.0, -119.0)
  tab.pointer_up()
  expect middle(tab, "steamer_trunk") == "-30 -119"
}

test "a drag ends if another tab changes what the case carries, and only then" {
  (job, is_on_it) = (jobs.first_day, each(true, false))
  tab = open_tab("/")
  point_at(tab, 15.0, -119.0)
  tab.pointer_down()
  point_at(tab, 160.0, -100.0)
  (x, y) = if is_on_it { (30, 120) } else { (75, 0) }
  changed = job.start + [Place { piece: :mint_hatbox, x, y }]
  tab.store(:local, "luggage-cart", saved_text(job, changed))
  tab.pointer_up()
  pile = layout.stack(changed)
  expect pile.cases.size == 4
  expect shows_pile(tab, if is_on_it { pile } else { moves.without(pile, :steamer_trunk) })
}
