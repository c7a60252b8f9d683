// What letting go of a dragged case leaves, on the cart or away from it.
import test_tabs { BrowserTab, css, open_tab }
import ./cart
import ./jobs
import ./layout { Place }
import ./moves
import ./page_helpers {
  aboard, caption, count, hold_mint_hatbox, laptop, middle, open_job, open_on, point_at,
  safe_slopes, show_pile, shows_pile, tab_with,
}

with test_tabs

const suitcase_goes = "The tan suitcase will tip forward on the Ballroom ramp, at 36% downhill."
const hatbox_goes = "The rose hatbox will tip forward on the Ballroom ramp, at 36% downhill."

// Each case takes exactly 35% downhill, so the one that was set down first goes first.
fn tied_tab() -> BrowserTab {
  tab_with(jobs.milliner, [
    Place { piece: :tan_suitcase, x: 0, y: 0, turns: 1 },
    Place { piece: :rose_hatbox, x: 75, y: 0, turns: 1 },
  ])
}

// Takes the head porter's pile for The Professor, and holds its bottom case well away from the
// cart.
fn hold_clock_away() -> BrowserTab {
  tab = open_on(laptop)
  open_job(tab, jobs.professor)
  for _ in 0..6 { tab.press("h") }
  point_at(tab, 0.0, -39.0)
  tab.pointer_down()
  point_at(tab, 190.0, -100.0)
  tab
}

test "a case dragged from the shelf follows the pointer, and then snaps to the deck" {
  tab = open_tab("/")
  hold_mint_hatbox(tab)
  expect tab.count(css(".in-hand")) == 1 and aboard(tab) == 3
  point_at(tab, 43.0, -45.0)
  expect tab.count(css(".in-hand")) == 0 and middle(tab, "mint_hatbox") == "42.5 -36.5"
  tab.pointer_up()
  expect middle(tab, "mint_hatbox") == "42.5 -36.5"
  tab.click("Undo")
  expect aboard(tab) == 3 and tab.is_disabled("Undo")
}

test "in a low window or a tall one, a case lands where it's dropped" {
  tab = open_tab("/")
  (width, height) = each((3440, 600), (900, 1600))
  tab.resize(width, height)
  hold_mint_hatbox(tab)
  point_at(tab, 52.5, -156.5)
  tab.pointer_up()
  expect middle(tab, "mint_hatbox") == "52.5 -156.5"
}

test "a case that's dropped on a cart with no room for it goes back, and the page says so" {
  tab = open_tab("/")
  open_job(tab, jobs.boat_train)
  for name in ["Wardrobe trunk", "Sea chest", "Trombone case", "Tan suitcase"] {
    tab.click("Load {name}")
  }

  tab.hover("Load Steamer trunk")
  tab.pointer_down()
  point_at(tab, 0.0, -100.0)
  expect tab.count(css(".in-hand")) == 1
  tab.pointer_up()
  expect tab.is_visible(
    "There's no room for the steamer trunk. Try stacking the others differently."
  )
  expect aboard(tab) == 4 and tab.count(css(".in-hand")) == 0
  tab.click("Undo")
  expect aboard(tab) == 3
}

test "a case that's dragged and put back changes neither the forecast nor what can be undone" {
  tab = tied_tab()
  expect caption(tab) == suitcase_goes
  point_at(tab, -30.0, -54.0)
  tab.pointer_down()
  point_at(tab, -20.0, -54.0)
  expect caption(tab) == hatbox_goes
  point_at(tab, -30.0, -54.0)
  expect caption(tab) == suitcase_goes
  tab.pointer_up()
  expect caption(tab) == suitcase_goes and tab.is_disabled("Undo")
}

test "a case that's really moved or flipped counts as set down again, even if it's then restored" {
  tab = tied_tab()
  if each(false, true) {
    for (from, to) in [(-30.0, -20.0), (-20.0, -30.0)] {
      point_at(tab, from, -54.0)
      tab.pointer_down()
      point_at(tab, to, -54.0)
      tab.pointer_up()
    }
  } else {
    for step in ["Select Tan suitcase", "Flip", "Flip"] { tab.click(step) }
  }

  expect middle(tab, "tan_suitcase") == "-30 -54" and caption(tab) == hatbox_goes
}

test "after any detour, putting any case back saves nothing and keeps what could be redone" {
  set_time_limit(120s)
  job = jobs.first_day
  tab = tab_with(job, job.answers[0])
  for step in ["Clear the cart", "Undo"] { tab.click(step) }
  saved = tab.stored(:local, "luggage-cart")
  presses = each("", "f f", "r r r r", "r f r f")
  for placed in layout.stack(job.answers[0]).cases {
    start = cart.middle_of(placed)
    point_at(tab, start.x, start.y)
    tab.pointer_down()
    point_at(tab, 160.0, -100.0)
    for key in presses.words() { tab.press(key) }
    point_at(tab, start.x, start.y)
    tab.pointer_up()
    expect tab.stored(:local, "luggage-cart") == saved
    expect tab.is_disabled("Undo") and not tab.is_disabled("Redo")
  }
}

test "a case that's let go away from the cart stays on the shelf" {
  tab = open_tab("/")
  hold_mint_hatbox(tab)
  tab.pointer_up()
  expect aboard(tab) == 3 and tab.is_disabled("Undo") and tab.count(css(".in-hand")) == 0
  hold_mint_hatbox(tab)
  tab.hover("Load Mint hatbox")
  tab.pointer_up()
  expect aboard(tab) == 3
}

test "dragging a case off takes its load off too, and Escape puts both back" {
  tab = open_tab("/")
  point_at(tab, -15.0, -79.0)
  tab.pointer_down()
  point_at(tab, 160.0, -79.0)
  expect aboard(tab) == 1
  tab.press("escape")
  tab.pointer_up()
  expect aboard(tab) == 3 and tab.is_disabled("Undo")

  point_at(tab, -15.0, -79.0)
  tab.pointer_down()
  point_at(tab, 160.0, -79.0)
  tab.pointer_up()
  expect aboard(tab) == 1 and tab.is_visible("Load Steamer trunk")
}

test "a case that's turned while it's dragged away still takes its whole load off" {
  tab = hold_clock_away()
  tab.press("r")
  expect aboard(tab) == 0 and count(tab).ends_with("0 aboard + 6 waiting = 6")
  is_dropped = each(true, false)
  if not is_dropped { tab.press("escape") }
  tab.pointer_up()
  if is_dropped {
    expect aboard(tab) == 0 and count(tab).ends_with("0 aboard + 6 waiting = 6")
    tab.click("Undo")
  }

  expect shows_pile(tab, layout.stack(jobs.professor.answers[0]))
  expect safe_slopes(tab) == ["85%", "101%"]

  // The step before is the last hint.
  tab.click("Undo")
  expect aboard(tab) == 5
}

test "a case that's turned away from the cart and brought back keeps every case aboard" {
  tab = hold_clock_away()
  tab.press("r")
  point_at(tab, 0.0, -79.0)
  tab.pointer_up()
  clock = tab.bounding_box(css("[data-piece=clock] .body"))
  expect aboard(tab) == 6 and clock.height > clock.width
}

test "however a case is turned and flipped away from the cart, the page shows what Take off leaves" {
  set_time_limit(120s)
  job = each(jobs.professor, jobs.boat_train)
  pile = layout.stack(job.answers[0])
  tab = open_on(laptop)
  show_pile(tab, job, job.answers[0])
  for placed in pile.cases {
    rest = moves.without(pile, placed.piece())
    if rest.cases.size == pile.cases.size - 1 { continue }
    start = cart.middle_of(placed)
    point_at(tab, start.x, start.y)
    tab.pointer_down()
    point_at(tab, 190.0, -100.0)
    for key in "r r r f r r r".words() {
      tab.press(key)
      expect aboard(tab) == rest.cases.size
    }

    tab.pointer_up()
    expect shows_pile(tab, rest)
    tab.press("ctrl+z")
  }
}
