import test_tabs { BrowserTab, css, open_tab }
import ./jobs
import ./layout { Place }
import ./page_helpers { caption, middle, open_on, outlined, tab_with, tablet }

with test_tabs

test "the diagram shows the weakest group's weight, foot and corner" {
  tab = open_tab("/")
  expect outlined(tab) == ["rose_hatbox", "steamer_trunk"]
  expect tab.attribute(css(".diagram .wedge"), "d") == "M -2.95 -108.88 L -35 -64 L 5 -64 Z"
  expect tab.attribute(css(".corner"), "cx") == "5"
  expect tab.attribute(css(".plumb"), "d") == "M -2.95 -108.88 L -2.95 -64"
}

test "the pile holds at its safe slope, and past it only the weakest group tips" {
  tab = open_tab("/")
  tab.type("Try a slope", "17")
  expect caption(tab)
    == "At 17% downhill, the pile holds. The rose hatbox and the case on it would go first, past 17%."
  expect tab.attribute(css(".plumb"), "d") == "M -2.95 -108.88 L 4.68 -64"
  expect tab.attribute(css("#rig"), "transform") == "rotate(9.65)"
    and tab.count(css(".tipping")) == 0

  // At 70% every group is past its limit.
  tab.type("Try a slope", each("18", "70"))
  expect tab.texts(css(".tipping text")) == ["3 kg", "38 kg"]
  expect tab.has_text(css(".caption"), "the first to go is the rose hatbox and the case on it.")
}

test "uphill has its own weakest group" {
  tab = open_tab("/")
  tab.type("Try a slope", "-46")
  expect outlined(tab).size == 3 and tab.count(css(".tipping")) == 0
  expect tab.attribute(css(".diagram .wedge"), "d") == "M -7.29 -93.89 L -40 -24 L 20 -24 Z"
  tab.type("Try a slope", "-47")
  expect caption(tab) == "At 47% uphill, the first to go is the tan suitcase and the 2 cases on it."
  expect tab.attribute(css(".diagram"), "transform") == "rotate(-7 -40 -24)"
}

test "pointing at a row of the chart shows that group" {
  tab = open_tab("/")
  tab.hover(css(".name", text: "Tan suitcase +2"))
  expect caption(tab)
    == "The tan suitcase and the 2 cases on it: 55 kg, safe to 46% uphill and 39% downhill."
  expect outlined(tab).size == 3
  tab.hover(css("h1"))
  expect outlined(tab).size == 2
}

test "the slider's arrow keys don't move the selected case" {
  tab = open_tab("/")
  tab.click("Select Steamer trunk")
  tab.press_in("Try a slope", "left")
  expect middle(tab, "steamer_trunk") == "15 -119" and tab.value("Try a slope") == "-1"
}

test "Escape levels the cart" {
  tab = open_tab("/")
  tab.type("Try a slope", "40")
  tab.press("escape")
  expect tab.texts(css("output")) == ["level"] and tab.count(css(".tipping")) == 0
}

test "a row that goes from under the pointer isn't picked out when it comes back" {
  tab = open_tab("/")
  tab.click("Select Tan suitcase")
  tab.hover(css(".name", text: "Tan suitcase +2"))
  tab.press("backspace")
  tab.click("Undo")
  expect outlined(tab) == ["rose_hatbox", "steamer_trunk"]
}

test "pointing at another row doesn't change which group is shown going over" {
  tab = open_tab("/")
  tab.type("Try a slope", "18")
  tab.hover(css(".name", text: each("Tan suitcase +2", "Steamer trunk")))
  expect tab.texts(css(".tipping text")) == ["3 kg", "38 kg"]
  expect caption(tab) == "At 18% downhill, the first to go is the rose hatbox and the case on it."
}

test "short of the limit, the caption gives the limit and not the slope that's being tried" {
  tab = open_tab("/")
  tab.type("Try a slope", "-5")
  expect caption(tab)
    == "At 5% uphill, the pile holds. The tan suitcase and the 2 cases on it would go first, past 46%."
}

test "a safe pile and a row that's pointed at are each shown on their tighter side" {
  // The hatbox takes 27% uphill, for 13 to spare. The suitcase takes 57% downhill, for 27.
  tab = tab_with(jobs.first_day, [
    Place { piece: :tan_suitcase, x: 65, y: 0 },
    Place { piece: :mint_hatbox, x: -20, y: 0 },
  ])
  expect outlined(tab) == ["mint_hatbox"] and tab.attribute(css(".corner"), "cx") == "-50"
  tab.hover(css(".name", text: "Tan suitcase"))
  expect outlined(tab) == ["tan_suitcase"] and tab.attribute(css(".corner"), "cx") == "50"
  tab.hover(css(".name", text: "Mint hatbox"))
  expect outlined(tab) == ["mint_hatbox"] and tab.attribute(css(".corner"), "cx") == "-50"
}

test "the Tab key reaches a row of the chart, and shows its group" {
  tab = open_tab("/")
  tab.press_in("Load Mint hatbox", "tab")
  expect caption(tab) == "The steamer trunk: 38 kg, safe to 164% uphill and 41% downhill."
  expect outlined(tab) == ["steamer_trunk"]
}

fn sight(tab: BrowserTab) -> (Text, Text?) {
  (caption(tab), tab.attribute(css(".diagram .wedge"), "d"))
}

test "whatever pointing at the panel shows, the Tab key shows too, and then the forecast is back" {
  set_time_limit(120s)
  job = each(jobs.admiral, jobs.boat_train)
  tab = tab_with(job, job.answers[0])
  at_rest = sight(tab)

  var by_pointer = Set.of([at_rest]), by_keys = Set.of([at_rest])
  parts = List.filled_by(job.luggage.size, at => ".groups li:nth-child({at + 1})")
  for part in parts + [".route-map", "#safe-back", "#safe-front", ".advice"] {
    tab.hover(css(part))
    by_pointer.add(sight(tab))
  }

  tab.focus(css(".tile:last-child"))
  while not tab.is_focused("Roll the cart") {
    tab.press("tab")
    by_keys.add(sight(tab))
  }

  expect by_keys.size == by_pointer.size
    and by_keys == by_pointer
    and by_keys.size > job.luggage.size
  expect sight(tab) == at_rest
}

test "a row that goes while it has the focus isn't picked out when it comes back" {
  tab = open_tab("/")
  tab.click(each("Select Steamer trunk", "Select Tan suitcase"))
  tab.press_in(css(".groups li:first-child"), "backspace")
  tab.press("ctrl+z")
  expect outlined(tab) == ["rose_hatbox", "steamer_trunk"]
}

test "a row that's been tapped doesn't stay picked out" {
  tab = open_on(tablet)
  tab.tap(css(".groups li:first-child"))
  expect outlined(tab) == ["rose_hatbox", "steamer_trunk"]
}

test "a row that can't stand on the level isn't picked out, even on a slope where it holds" {
  // The hatbox's weight is 1 past the deck's back end and 11 up, so it holds from 10% downhill to
  // 109%. The suitcase takes 57% downhill.
  tab = tab_with(jobs.first_day, [
    Place { piece: :tan_suitcase, x: 65, y: 0 },
    Place { piece: :mint_hatbox, x: -24, y: 0 },
  ])
  tab.type("Try a slope", "20")
  tab.hover(css(".name", text: "Mint hatbox"))
  expect outlined(tab) == ["tan_suitcase"]
  expect caption(tab)
    == "At 20% downhill, the pile holds. The tan suitcase would go first, past 57%."
}
