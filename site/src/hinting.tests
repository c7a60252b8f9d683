import json
import test_tabs { BrowserTab, css, open_tab, wait }
import ./helpers { jumbled }
import ./jobs
import ./layout { Place }
import ./page_helpers {
  aboard, caption, count, drawn_pile, hold_mint_hatbox, is_drawn, job_tab, laptop, middle, notices,
  open_on, point_at, pose, safe_slopes, tab_with,
}

with test_tabs

const first_notice =
  "The tan suitcase and the rose hatbox went back to the shelf. Undo brings them back."

test "a hint names the cases that it takes off, until Undo brings them back" {
  tab = open_tab("/")
  before = drawn_pile(tab)
  tab.click("Hint")
  expect tab.texts(css(".aboard text")) == ["38 kg"] and notices(tab) == [first_notice]
  tab.click("Undo")
  expect drawn_pile(tab) == before and notices(tab) == []
}

test "a hint doesn't name a case that stays, and one that takes nothing off has no notice" {
  tab = tab_with(jobs.first_day, [
    Place { piece: :tan_suitcase, x: 10, y: 0 },
    Place { piece: :mint_hatbox, x: 80, y: 0 },
  ])
  tab.click("Hint")
  expect notices(tab) == ["The tan suitcase went back to the shelf. Undo brings it back."]
  tab.click("Hint")
  expect aboard(tab) == 2 and middle(tab, "mint_hatbox") == "42.5 -36.5"
  expect tab.count(css("[data-piece=mint_hatbox] [transform^='rotate(0) scale(-1 1)']")) == 1
  expect notices(tab) == []
}

test "a hint's notice lists several cases in one sentence" {
  tab = open_tab("/")
  for step in ["Load Mint hatbox", "Hint"] { tab.click(step) }
  expect notices(tab) == [
    "The tan suitcase, the rose hatbox and the mint hatbox went back to the shelf. Undo brings them back.",
  ]
}

test "a hint's notice stays for as long as the pile does" {
  tab = open_tab("/")
  tab.click("Hint")
  for step in ["Select Steamer trunk", "Mute", "Roll the cart", "Stop"] { tab.click(step) }
  tab.type("Try a slope", "20")
  wait(10m)
  expect notices(tab) == [first_notice]
}

test "a hint's notice goes for good once the pile changes or another job opens" {
  tab = open_tab("/")
  tab.click("Hint")
  (away, back) = each(
    ("Flip", "Undo"),
    ("Undo", "Redo"),
    ("Clear the cart", "Undo"),
    (css(job_tab(jobs.admiral)), css(job_tab(jobs.first_day))),
  )
  tab.click(away)
  expect notices(tab) == []
  tab.click(back)
  expect aboard(tab) == 1 and notices(tab) == []
}

test "a hint's notice goes when another tab changes the pile" {
  (tab, other) = (open_tab("/"), open_tab("/"))
  tab.click("Hint")
  expect notices(tab) == [first_notice] and notices(other) == []
  other.click("Load Mint hatbox")
  expect notices(tab) == []
}

test "a hint that's refused for another tab's change offers nothing to undo" {
  tab = open_tab("/")
  newer = "\{\"piles\": \{\"First Day\": {json.encode(jobs.first_day.answers[0][..each(1, 4)])}}}"
  tab.store(:local, "luggage-cart", newer, is_heard: false)
  tab.click("Hint")
  expect notices(tab) == ["This pile was changed in another tab. Here it is as it stands now."]
}

test "the notice's own button undoes the hint, even on a ride" {
  tab = open_tab("/")
  before = drawn_pile(tab)
  tab.click("Hint")
  if each(false, true) { tab.click("Roll the cart") }
  tab.click("Undo hint")
  expect drawn_pile(tab) == before and notices(tab) == [] and tab.count(css(".rolling")) == 0
  tab.click("Hint")
  expect notices(tab) == [first_notice]
}

test "the notice's own button undoes the hint in the middle of a drag, and ends the drag" {
  tab = open_on(laptop)
  before = drawn_pile(tab)
  tab.click("Hint")
  hold_mint_hatbox(tab)
  point_at(tab, -20.0, -90.0)
  expect count(tab).ends_with("2 aboard + 2 waiting = 4")
  tab.press_in("Undo hint", "enter")
  tab.pointer_up()
  expect drawn_pile(tab) == before and safe_slopes(tab) == ["46%", "17%"]
  expect tab.is_visible("Load Mint hatbox") and notices(tab) == [] and tab.is_disabled("Undo")
}

test "in every job, each hint names just the cases that leave the cart" {
  job = jobs.all[each(0..jobs.all.size)]
  tab = tab_with(job, layout.of(jumbled(job.luggage, 4)))
  while not tab.is_disabled("Hint") {
    before = job.luggage.filter(piece => is_drawn(tab, piece))
    tab.click("Hint")
    gone = before.filter(piece => not is_drawn(tab, piece))
    said = notices(tab)
    expect said.size == min(gone.size, 1)
    expect job.luggage.filter(piece => said.join("").contains(piece.title.lower_ascii())) == gone
  }
}

// The Professor's red suitcase has been delivered, so the head porter is no guide.
fn second_trip_with(place: Place) -> BrowserTab {
  tab_with(jobs.professor, [place], settled: [[Place { piece: :red_suitcase, x: 20, y: 0 }]])
}

test "without the head porter, a hint adds the largest case where it leaves the most to spare" {
  tab = second_trip_with(Place { piece: :clock, x: -5, y: 0, turns: 1 })
  tab.click("Hint")
  expect aboard(tab) == 2 and middle(tab, "clock") == "0 -39" and notices(tab) == []
  expect middle(tab, "steamer_trunk") == "-5 -79"
    and pose(tab, :steamer_trunk) == "rotate(0) scale(1 1)"
  expect caption(tab).starts_with("This pile will make it, with 95% to spare.")
  tab.click("Undo")
  expect aboard(tab) == 1
}

test "a hint passes over larger cases for one that's a counterweight" {
  tab = second_trip_with(Place { piece: :valise, x: -15, y: 0 })
  expect caption(tab).starts_with("The valise will tip backward")
  tab.click("Hint")
  expect aboard(tab) == 2 and middle(tab, "valise") == "-42.5 -39"
  expect middle(tab, "hamper") == "-37.5 -69" and pose(tab, :hamper) == "rotate(0) scale(-1 1)"
  expect caption(tab).starts_with("This pile will make it, with 1% to spare.")
}

const no_case = "No case can be added so that the pile arrives whole."

test "a hint that can add no case says so, and changes nothing" {
  tab = second_trip_with(Place { piece: :clock, x: 35, y: 0 })
  tab.click("Hint")
  expect notices(tab) == [no_case] and tab.is_disabled("Undo")
  expect aboard(tab) == 1 and middle(tab, "clock") == "0 -79"
}

test "a hint says the same once no case is waiting" {
  tab = tab_with(jobs.first_day, [], settled: [jobs.first_day.start])
  for _ in 0..2 { tab.click("Hint") }
  expect notices(tab) == [no_case] and aboard(tab) == 1
}

test "that no case can be added is said once, until the pile changes or another job opens" {
  tab = second_trip_with(Place { piece: :clock, x: 35, y: 0 })
  for _ in 0..3 { tab.click("Hint") }
  expect notices(tab) == [no_case]
  tab.click(each("Clear the cart", css(job_tab(jobs.admiral)), "OK"))
  expect notices(tab) == []
}

test "that no case can be added is said again once it has faded" {
  tab = second_trip_with(Place { piece: :clock, x: 35, y: 0 })
  tab.click("Hint")
  wait(1m)
  expect notices(tab) == []
  tab.click("Hint")
  expect notices(tab) == [no_case]
}

test "that no case can be added is said for ten seconds from when it's first asked" {
  tab = second_trip_with(Place { piece: :clock, x: 35, y: 0 })
  tab.click("Hint")
  wait(9s)
  expect notices(tab) == [no_case]
  if each(false, true) { tab.click("Hint") }
  wait(2s)
  expect notices(tab) == []
}
