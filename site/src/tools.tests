import test_tabs { BrowserTab, css, open_tab, wait }
import ./jobs
import ./layout { Place }
import ./page_helpers {
  aboard, caption, count, drawn_pile, job_tab, middle, notices, open_job, place, pose,
  roll_and_go_back, roll_to_the_end, safe_slopes, tab_with, take_every_hint,
}

with test_tabs

const wedged_notice =
  "The cabin trunk can't be pulled out. What it carries has no clear place to land."

// Without the cabin trunk, the rose hatbox would come down into the top hat box.
fn milliners_pile() -> BrowserTab { tab_with(jobs.milliner, jobs.milliner.answers[0]) }

fn pull_out_by_button(tab: BrowserTab, piece: Piece) {
  tab.click("Select {piece.title}")
  tab.click("Pull out")
}

test "a waiting case is loaded on top, and a second click only selects it" {
  tab = open_tab("/")
  tab.click("Load Mint hatbox")
  expect aboard(tab) == 4 and middle(tab, "mint_hatbox") == "-2.5 -156.5"
  expect tab.texts(css(".tag strong")) == ["Mint hatbox, 4 kg"]
  tab.click("Select Mint hatbox")
  tab.click("Undo")
  expect aboard(tab) == 3 and tab.is_disabled("Undo")
}

test "the tools wait for a selection, and stop when it leaves the cart" {
  tab = open_tab("/")
  expect tab.is_disabled("Turn")
  tab.click(css("[data-piece=rose_hatbox]"))
  expect not tab.is_disabled("Turn")
  tab.click("Take off")
  expect aboard(tab) == 1 and tab.is_disabled("Turn") and tab.is_visible("Load Steamer trunk")
}

test "turning and flipping move the picture and its mark together" {
  tab = open_tab("/")
  tab.click("Select Steamer trunk")
  tab.click("Turn")
  mark = css("[data-piece=steamer_trunk] .weight-mark")
  expect (tab.attribute(mark, "transform") else "").starts_with("translate(-8 -17)")
  expect pose(tab, :steamer_trunk) == "rotate(90) scale(1 1)"
  tab.press("f")
  expect (tab.attribute(mark, "transform") else "").starts_with("translate(8 -17)")
  expect pose(tab, :steamer_trunk) == "rotate(270) scale(-1 1)"
}

test "what a turned case carries goes to the nearest place, even if that's on something else" {
  tab = tab_with(jobs.first_day, [
    Place { piece: :mint_hatbox, x: 30, y: 0, turns: 1 },
    Place { piece: :rose_hatbox, x: 85, y: 0, turns: 1 },
    Place { piece: :tan_suitcase, x: 40, y: 40 },
    Place { piece: :steamer_trunk, x: 25, y: 80 },
  ])
  for step in ["Select Rose hatbox", "Turn"] { tab.click(step) }
  expect place(tab, :rose_hatbox) == (80.0, 0.0) and place(tab, :tan_suitcase) == (40.0, 35.0)
  expect place(tab, :steamer_trunk) == (25.0, 75.0) and safe_slopes(tab) == ["30%", "0%"]
}

test "the arrow keys move a case with what it carries, and each step can be undone" {
  tab = open_tab("/")
  tab.click("Select Rose hatbox")
  tab.press("right")
  expect middle(tab, "rose_hatbox") == "-10 -79" and middle(tab, "steamer_trunk") == "20 -119"
  tab.press("left")
  tab.press("left")
  expect middle(tab, "rose_hatbox") == "-20 -79" and middle(tab, "tan_suitcase") == "-10 -44"
  tab.press("ctrl+z")
  expect middle(tab, "rose_hatbox") == "-15 -79"
  tab.click("Redo")
  expect middle(tab, "rose_hatbox") == "-20 -79"
}

test "the up and down keys take a case to the next level" {
  tab = open_tab("/")
  tab.click("Clear the cart")
  tab.click("Load Tan suitcase")
  tab.click("Load Mint hatbox")
  tab.press("down")
  expect middle(tab, "mint_hatbox").ends_with(" -36.5")
  tab.press("up")
  expect middle(tab, "mint_hatbox").ends_with(" -76.5")
}

test "a case with no room for a quarter turn gets a half turn, and the page says so" {
  tab = open_tab("/")
  open_job(tab, jobs.boat_train)
  for _ in 0..9 { tab.click("Hint") }
  tab.click("Select Trombone case")
  tab.click("Turn")
  expect tab.is_visible("There's no room for a quarter turn, so that was a half turn.")
  expect aboard(tab) == 9 and middle(tab, "trombone") == "5 -34"
}

test "a case that won't fit anywhere stays on the shelf, and the page says so" {
  tab = open_tab("/")
  open_job(tab, jobs.boat_train)
  for name in ["Wardrobe trunk", "Sea chest", "Trombone case", "Tan suitcase", "Steamer trunk"] {
    tab.click("Load {name}")
  }

  expect tab.is_visible(
    "There's no room for the steamer trunk. Try stacking the others differently."
  )
  expect count(tab) == "Trip 1 of 2: 0 delivered + 0 spilled + 4 aboard + 5 waiting = 9"
}

test "pulling out a case lowers what it carried, and is one step for Undo and Redo" {
  tab = open_tab("/")
  opening = drawn_pile(tab)
  pull_out_by_button(tab, :rose_hatbox)
  pulled = drawn_pile(tab)
  expect place(tab, :tan_suitcase) == (10.0, 0.0) and place(tab, :steamer_trunk) == (20.0, 40.0)
  expect safe_slopes(tab) == ["68%", "55%"] and tab.is_visible("Load Rose hatbox")
  expect count(tab) == "Trip 1 of 2: 0 delivered + 0 spilled + 2 aboard + 2 waiting = 4"
  tab.click("Undo")
  expect drawn_pile(tab) == opening
    and safe_slopes(tab) == ["46%", "17%"]
    and tab.is_disabled("Undo")
  tab.click("Redo")
  expect drawn_pile(tab) == pulled and tab.is_disabled("Redo")
}

test "P pulls out the selected case, and does nothing once none is selected" {
  tab = open_tab("/")
  expect tab.is_disabled("Pull out")
  tab.click("Select Tan suitcase")
  for _ in 0..2 {
    tab.press("p")
    expect place(tab, :rose_hatbox) == (15.0, 0.0) and place(tab, :steamer_trunk) == (20.0, 30.0)
    expect aboard(tab) == 2 and safe_slopes(tab) == ["71%", "17%"]
    expect tab.is_disabled("Pull out")
      and tab.texts(css(".tag strong")) == ["Drag a case onto the cart"]
  }

  tab.click("Undo")
  expect aboard(tab) == 3 and tab.is_disabled("Undo")
}

test "pulling out a case that carries nothing is the same as taking it off" {
  tab = open_tab("/")
  pull_out_by_button(tab, :steamer_trunk)
  pulled = drawn_pile(tab)
  expect safe_slopes(tab) == ["65%", "111%"]
  for step in ["Undo", "Select Steamer trunk", "Take off"] { tab.click(step) }
  expect drawn_pile(tab) == pulled
  for step in ["Undo", "Select Rose hatbox", "Take off"] { tab.click(step) }
  expect aboard(tab) == 1 and place(tab, :tan_suitcase) == (10.0, 0.0)
}

test "two cases that rested on a pulled one can settle at different heights" {
  tab = tab_with(jobs.first_day, [
    Place { piece: :tan_suitcase, x: 0, y: 0 },
    Place { piece: :steamer_trunk, x: 10, y: 40 },
    Place { piece: :rose_hatbox, x: 15, y: 90 },
    Place { piece: :mint_hatbox, x: 65, y: 90 },
  ])
  pull_out_by_button(tab, :steamer_trunk)
  expect place(tab, :rose_hatbox) == (15.0, 40.0) and place(tab, :mint_hatbox) == (65.0, 0.0)
  expect caption(tab).starts_with("This pile will make it, with 57% to spare.")
}

test "pulling out a case may leave a pile that can't stand, and the forecast says so" {
  tab = tab_with(jobs.first_day, [
    Place { piece: :steamer_trunk, x: -20, y: 0 },
    Place { piece: :mint_hatbox, x: 70, y: 0 },
    Place { piece: :tan_suitcase, x: 40, y: 50 },
  ])
  pull_out_by_button(tab, :steamer_trunk)
  expect place(tab, :tan_suitcase) == (40.0, 25.0)
  expect tab.texts(css(".groups li:first-child > span"))
    == ["Tan suitcase", "10 cm past the back corner"]
  expect caption(tab) == "The tan suitcase will tip backward before the cart even moves."
}

test "pulling out the bottom of a pile leaves every other case turned as it was" {
  tab = open_tab("/")
  open_job(tab, jobs.opera)
  take_every_hint(tab)
  others: List<Piece> = [:wardrobe, :steamer_trunk, :hamper, :red_suitcase]
  poses = others.map(piece => pose(tab, piece))
  pull_out_by_button(tab, :trombone)
  expect others.map(piece => place(tab, piece))
    == [(-20.0, 0.0), (30.0, 0.0), (35.0, 50.0), (40.0, 80.0)]
  expect aboard(tab) == 4 and others.map(piece => pose(tab, piece)) == poses
  expect caption(tab) == "The wardrobe trunk will tip backward on the Foyer ramp, at 39% uphill."
}

test "a case that's pulled out on a later trip is still waiting after a reload, and can be gone back for" {
  tab = open_tab("/")
  open_job(tab, jobs.opera)
  take_every_hint(tab)
  roll_and_go_back(tab)
  take_every_hint(tab)
  others: List<Piece> = [:clock, :sea_chest, :tan_suitcase, :parrot]
  before = others.map(piece => place(tab, piece))
  pull_out_by_button(tab, :cabin_trunk)
  tab.reload()
  expect place(tab, :champagne) == (60.0, 30.0) and place(tab, :valise) == (75.0, 65.0)
  expect others.map(piece => place(tab, piece)) == before
  expect count(tab) == "Trip 2 of 3: 5 delivered + 0 spilled + 6 aboard + 1 waiting = 12"
  roll_to_the_end(tab)
  expect tab.is_visible("Go back for the rest")
}

test "a case that can't be pulled out stays selected, and the press is no step" {
  tab = milliners_pile()
  for step in ["Select Rose hatbox", "Flip", "Undo"] { tab.click(step) }
  saved = tab.stored(:local, "luggage-cart")
  pull_out_by_button(tab, :cabin_trunk)
  expect notices(tab) == [wedged_notice] and tab.stored(:local, "luggage-cart") == saved
  expect aboard(tab) == 6 and tab.texts(css(".tag strong")) == ["Cabin trunk, 18 kg"]
  expect tab.is_disabled("Undo") and not tab.is_disabled("Redo")

  for piece in [Piece.rose_hatbox, Piece.cabin_trunk] { pull_out_by_button(tab, piece) }
  expect aboard(tab) == 4 and place(tab, :top_hat_box) == (50.0, 30.0)
}

test "that a case can't be pulled out is said once, until the pile changes or another job opens" {
  tab = milliners_pile()
  tab.click("Select Cabin trunk")
  for _ in 0..3 { tab.press("p") }
  expect notices(tab) == [wedged_notice]
  tab.click(each("Flip", css(job_tab(jobs.admiral)), "OK"))
  expect notices(tab) == []
}

test "that a case can't be pulled out is said again once it has faded" {
  tab = milliners_pile()
  pull_out_by_button(tab, :cabin_trunk)
  wait(11s)
  expect notices(tab) == []
  tab.press("p")
  expect notices(tab) == [wedged_notice]
}

test "that a case can't be pulled out is said for ten seconds, whichever case is selected next" {
  tab = open_tab("/")
  open_job(tab, jobs.milliner)
  take_every_hint(tab)
  tab.click("Select Cabin trunk")
  tab.press("p")
  tab.click("Select Mint hatbox")
  wait(9s)
  expect notices(tab) == [wedged_notice]
  wait(2s)
  expect notices(tab) == []
}

test "that a case can't be pulled out isn't said again when Undo brings the same pile back" {
  tab = milliners_pile()
  pull_out_by_button(tab, :cabin_trunk)
  for step in ["Flip", "Undo"] {
    tab.click(step)
    expect notices(tab) == []
  }
}
