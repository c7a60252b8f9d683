import test_tabs { BrowserTab, css, open_tab }
import ./jobs
import ./layout { Place }
import ./page_helpers { roll_to_the_end, safe_slopes, tab_with }

with test_tabs

fn paces_too_steep(tab: BrowserTab) -> Int {
  (tab.attribute(css(".too-steep"), "d") else "").bytes.count(byte => byte == 'M')
}

// What each cell of a row says. A bar says nothing.
fn row(tab: BrowserTab, number: Int) -> List<Text> {
  tab.texts(css(".groups li:nth-child({number}) > *"))
}

// In the first job's pile, the trunk's weight is at 48, 87, the hatbox's at 35, 58 and the
// suitcase's at 30, 26. The hatbox and trunk weigh 41 kg, at x = 47.05 and 44.9 above a foot that
// runs from 15 to 55. All three weigh 55 kg, at x = 42.7 and 69.9 above a foot that runs from 10
// to 70.
test "the panel gives each group's limits, and the weakest on each side sets the safe slope" {
  tab = open_tab("/")
  expect tab.texts(css(".groups .name")) == ["Steamer trunk", "Rose hatbox +1", "Tan suitcase +2"]
  expect tab.texts(css(".lean.back")) == ["uphill 164", "uphill 71", "uphill 46"]
  expect tab.texts(css(".lean.front")) == ["downhill 41", "downhill 17", "downhill 39"]
  expect tab.texts(css(".weakest")) == ["downhill 17", "uphill 46"]
  expect tab.texts(css(".enough p")) == ["46%", "The route needs 14%"]
  expect tab.texts(css(".limit.short p")) == ["17%", "The route needs 30%"]
  expect tab.texts(css(".caption")) == [
    "The rose hatbox and the case on it will tip forward on the Palm Court ramp, at 18% downhill.",
  ]
}

test "a bar runs from its uphill limit to its downhill one" {
  tab = open_tab("/")
  expect tab.texts(css("li.short .name")) == ["Rose hatbox +1"]
  expect tab.attribute(css("li.short .bar"), "x") == "5.625"
  expect tab.attribute(css("li.short .bar"), "width") == "55"
  expect tab.attribute(css("li.short .route"), "d") == "M 41.25 0 V 20 M 68.75 0 V 20"
}

test "a pile that can't stand on the level has no safe slope" {
  tab = open_tab("/")
  tab.click("Select Steamer trunk")
  tab.click("Flip")
  expect safe_slopes(tab) == ["None", "None"] and tab.count(css(".limit.short")) == 2

  // The trunk's weight is now at 82, and its foot ends at 55.
  expect row(tab, 1) == ["Steamer trunk", "27 cm past the front corner"]
  expect tab.texts(css(".caption"))
    == ["The steamer trunk will tip forward before the cart even moves."]
}

test "a group that can't stand says how far it's past its front corner, in place of its bar" {
  tab = tab_with(jobs.first_day, [
    Place { piece: :steamer_trunk, x: 0, y: 0 },
    Place { piece: :rose_hatbox, x: 75, y: 50 },
    Place { piece: :mint_hatbox, x: 90, y: 0 },
  ])
  expect row(tab, 1) == ["Rose hatbox", "5 cm past the front corner"]
  expect row(tab, 2) == ["Steamer trunk +1", "uphill 158", "", "downhill 275"]
  expect row(tab, 3) == ["Mint hatbox", "13 cm past the front corner"]
  expect tab.count(css(".bar")) == 1
  expect tab.texts(css(".overreach.weakest")) == ["13 cm past the front corner"]
}

test "the distance past the back corner is the whole group's, rounded up" {
  // The suitcase and the hatbox have their weight 10.88 behind the suitcase's foot.
  tab = tab_with(jobs.first_day, [
    Place { piece: :steamer_trunk, x: 10, y: 0 },
    Place { piece: :tan_suitcase, x: -20, y: 50 },
    Place { piece: :rose_hatbox, x: -25, y: 90 },
  ])
  expect row(tab, 1) == ["Rose hatbox", "uphill 83", "", "downhill 111"]
  expect row(tab, 2) == ["Tan suitcase +1", "11 cm past the back corner"]
}

test "a group that's past its corner by a hair is 1 cm past it, and not 0" {
  // The suitcase's weight is at 100, right over the deck's end, and the hatbox's is at 101.
  tab = tab_with(jobs.first_day, [
    Place { piece: :tan_suitcase, x: 60, y: 0, is_flipped: true },
    Place { piece: :rose_hatbox, x: 81, y: 40 },
  ])
  expect row(tab, 2) == ["Tan suitcase +1", "1 cm past the front corner"]
}

test "an empty cart has nothing to measure" {
  tab = open_tab("/")
  tab.click("Clear the cart")
  expect safe_slopes(tab) == ["–", "–"] and tab.count(css(".groups li")) == 0
}

test "the map shows the ramps, and where they're too steep" {
  tab = open_tab("/")
  expect tab.texts(css(".route-map text")) == ["↑ 14%", "↓ 30%"]

  // The second ramp's middle is at pace 110 of 184, which is 190 across, and its label 8 further.
  expect (tab.attribute(css(".route-map text", text: "↓ 30%"), "x") else "").starts_with("198.")

  // The ramp is at 30% for 16 paces, with 12 more on each side that are over 17%.
  expect paces_too_steep(tab) == 40
  tab.click("Select Steamer trunk")
  tab.click("Take off")
  expect tab.attribute(css(".too-steep"), "d") == ""
}

test "a hint places one case, and can be undone" {
  tab = open_tab("/")
  tab.click("Hint")
  expect tab.texts(css(".aboard text")) == ["38 kg"]
    and tab.texts(css(".tag strong")) == ["Steamer trunk, 38 kg"]
  tab.click("Undo")
  expect tab.count(css(".aboard")) == 3
  for _ in 0..4 { tab.click("Hint") }
  expect tab.is_disabled("Hint") and safe_slopes(tab) == ["109%", "113%"]
}

test "a pile that can take just what the route needs is called safe, and arrives with two stars" {
  // The trunk's weight is 9 inside the deck's end and 62 up, and the other three's is 11.8 inside
  // and 38.9 up.
  tab = open_tab("/")
  written = `
    {"piles": {"First Day": [
      {"piece": "steamer_trunk", "x": -8, "y": 0, "turns": 1},
      {"piece": "tan_suitcase", "x": 50, "y": 0, "is_flipped": true},
      {"piece": "mint_hatbox", "x": 65, "y": 40}, {"piece": "rose_hatbox", "x": 60, "y": 65}]}}
    `
  tab.store(:local, "luggage-cart", written)
  tab.reload()
  expect tab.texts(css(".enough .figure")) == ["14%", "30%"]
  expect tab.attribute(css(".too-steep"), "d") == "" and tab.count(css(".short")) == 0
  expect tab.has_text(css(".caption"), "This pile will make it, with 0% to spare.")
  roll_to_the_end(tab)
  expect tab.texts(css(".sum span")) == ["4 delivered", "0 spilled", "4 loaded"]
  expect tab.attribute(css(".report .stars"), "aria-label") == "2 of 3 stars"
}

test "a pile that's right over its back corner is safe to 0%, and one that's past it isn't safe" {
  // The hatbox's weight is 23 from its back end, 12 from its front and 11 up.
  over = tab_with(jobs.first_day, [Place { piece: :mint_hatbox, x: -23, y: 0 }])
  expect safe_slopes(over) == ["0%", "109%"]
  expect row(over, 1) == ["Mint hatbox", "uphill 0", "", "downhill 109"]
  past = tab_with(jobs.first_day, [Place { piece: :mint_hatbox, x: -24, y: 0 }])
  expect safe_slopes(past) == ["None", "None"]
}

test "a pile that's one percent short is marked so, on the chart and on the map" {
  // On its end, the trunk's weight is 18 inside the deck's end and 62 up.
  tab = tab_with(jobs.first_day, [Place { piece: :steamer_trunk, x: 65, y: 0, turns: 1 }])
  expect tab.texts(css(".limit.short .figure")) == ["29%"] and tab.count(css("li.short")) == 1
  expect paces_too_steep(tab) == 16
}

test "the map marks a way up that's too steep" {
  // The hatbox takes 9%. The ramp is at 14% for 16 paces, with 4 more on each side that are over
  // 9%.
  expect paces_too_steep(tab_with(jobs.first_day, [Place { piece: :mint_hatbox, x: -22, y: 0 }]))
    == 24
}

test "each of the first eight jobs has par 1, and allows one trip more" {
  tab = tab_with(jobs.all[each(0..8)], [])
  expect tab.texts(css(".par")) == ["Par 1 The head porter takes 1 trip, and you may take 2."]
}
