import test_tabs { BrowserTab, css, open_tab }
import ./helpers { cases_in, gist, jumbled }
import ./layout { Place }
import ./page_helpers {
  aboard, caption, count, middle, roll_and_go_back, roll_to_the_end, second_trip, tab_with,
}

with test_tabs

fn summary(tab: BrowserTab) -> List<Text> {
  tab.texts(css(".report h2, .report li, .report .next-star"))
}

// Rolls this pile in First Day.
fn report_on(places: [Place]) -> BrowserTab {
  tab = tab_with(jobs.first_day, places)
  roll_to_the_end(tab)
  tab
}

test "a load that's lost before the cart moves is reported as such" {
  tab = report_on([Place { piece: :mint_hatbox, x: -25, y: 0 }])
  expect summary(tab) == [
    "Oh, dear",
    "The mint hatbox tipped backward on the level.",
    "Deliver half of the guests' luggage for a star.",
  ]

  expect tab.is_visible("3 cases were left on the shelf.") and tab.count(css(".won")) == 0
}

test "one spilled case costs the second star" {
  tab = report_on([
    Place { piece: :steamer_trunk, x: 5, y: 0 },
    Place { piece: :mint_hatbox, x: -17, y: 50 },
    Place { piece: :tan_suitcase, x: 20, y: 50 },
    Place { piece: :rose_hatbox, x: 30, y: 90 },
  ])
  expect summary(tab) == [
    "A bumpy ride",
    "The mint hatbox tipped backward at 10% uphill.",
    "Deliver all of it for a second star.",
  ]

  expect tab.texts(css(".sum span")) == ["3 delivered", "1 spilled", "4 loaded"]
  expect tab.count(css(".left-behind")) == 0 and tab.is_focused("Restack")
  expect tab.count(css(".report .won")) == 1 and tab.count(css("[role=tab] .won")) == 1
}

test "the last job has no next one" {
  last = jobs.all[jobs.all.size - 1]
  tab = tab_with(last, last.answers[2], settled: last.answers[..2])
  roll_to_the_end(tab)
  expect summary(tab) == ["All delivered", "The head porter almost smiled."]
  expect caption(tab) == "Not a scratch."
  expect tab.texts(css(".report button")) == ["Restack"]
}

test "in every job, the report opens with the forecast's fall, and accounts for every case" {
  job = jobs.all[each(0..jobs.all.size)]
  pile = jumbled(job.luggage, each(1, 2, 3))
  tab = tab_with(job, layout.of(pile))
  foretold = caption(tab)
  roll_to_the_end(tab)

  sentences = tab.texts(css(".report li"))
  spilled = sentences.sum(sentence => cases_in(sentence))
  expect tab.texts(css(".sum span"))
    == ["{aboard(tab)} delivered", "{spilled} spilled", "{pile.cases.size} loaded"]
  expect tab.count(css(".spilled")) == spilled and aboard(tab) + spilled == pile.cases.size
  expect foretold.starts_with("This pile will make it") == sentences.is_empty()
  if sentences.first() is some(first) { expect gist(first) == gist(foretold) }
}

fn whole_job(tab: BrowserTab) -> List<Text> { tab.texts(css(".whole-job, .left-behind")) }

fn stars_won(tab: BrowserTab) -> Int { tab.count(css(".report .won")) }

fn buttons(tab: BrowserTab) -> List<Text> { tab.texts(css(".report button")) }

const trunk = Place { piece: :steamer_trunk, x: 5, y: 0 }

test "a second trip that arrives whole doesn't make up for what the first one spilled" {
  tab = open_tab("/")
  roll_to_the_end(tab)
  expect stars_won(tab) == 0 and whole_job(tab) == ["1 case was left on the shelf."]
  expect buttons(tab) == ["Go back for the rest", "Restack", "Next job"]
  expect tab.is_focused("Restack")
  tab.click("Go back for the rest")
  expect count(tab) == second_trip

  // A click loads it at 30, 0.
  tab.click("Load Mint hatbox")
  expect middle(tab, "mint_hatbox") == "-2.5 -36.5"
  roll_to_the_end(tab)
  expect tab.texts(css(".sum span")) == ["1 delivered", "0 spilled", "1 loaded"]
  expect whole_job(tab) == ["Whole job: 2 delivered + 2 spilled + 0 waiting = 4"]
  expect summary(tab)
    == ["Not everything made it", "Start over, and deliver all of it for a second star."]
  expect stars_won(tab) == 1 and buttons(tab) == ["Restack", "Next job"]
}

test "delivering everything over par earns two stars, and advice about par" {
  tab = report_on([trunk, Place { piece: :tan_suitcase, x: 20, y: 50 }])
  expect stars_won(tab) == 1 and tab.is_focused("Go back for the rest")
  tab.click("Restack")
  expect caption(tab).contains("with 62% to spare")
  roll_and_go_back(tab)

  tab.click("Load Rose hatbox")
  for _ in 0..5 { tab.press("left") }
  tab.click("Load Mint hatbox")
  for key in ["down", "right", "right"] { tab.press(key) }
  expect middle(tab, "rose_hatbox") == "-25 -39" and middle(tab, "mint_hatbox") == "22.5 -36.5"
  expect caption(tab).contains("with 79% to spare")
  roll_to_the_end(tab)
  expect whole_job(tab) == ["Whole job: 4 delivered + 0 spilled + 0 waiting = 4"]
  expect summary(tab)
    == ["All delivered", "For a third star, start over and finish within par, which is 1 trip."]
  expect stars_won(tab) == 2 and tab.count(css("[role=tab] .won")) == 2
  tab.click("Restack")
  expect count(tab) == "Trip 2 of 2: 2 delivered + 0 spilled + 2 aboard + 0 waiting = 4"
}

test "a reload settles nothing, and there's no going back from the last trip" {
  tab = report_on([trunk])
  tab.reload()
  expect count(tab) == "Trip 1 of 2: 0 delivered + 0 spilled + 1 aboard + 3 waiting = 4"
  expect tab.texts(css(".aboard text")) == ["38 kg"]
  roll_and_go_back(tab)
  tab.click("Load Tan suitcase")
  expect middle(tab, "tan_suitcase") == "0 -44"
  roll_to_the_end(tab)
  expect whole_job(tab)
    == ["Whole job: 2 delivered + 0 spilled + 2 waiting = 4", "2 cases were left on the shelf."]
  expect summary(tab) == ["Safe, but not everything", "Deliver all of it for a second star."]
  expect stars_won(tab) == 1 and buttons(tab) == ["Restack", "Next job"]
}

test "the headline and the advice allow for the first trip, whatever becomes of the second" {
  lost = Place { piece: :mint_hatbox, x: -25, y: 0 }

  // On its end like this, the trunk takes only 27% downhill.
  upended = Place { ..trunk, turns: 3, is_flipped: true }
  on_lost = [
    Place { piece: :rose_hatbox, x: -25, y: 25 },
    Place { piece: :tan_suitcase, x: -25, y: 55 },
  ]
  tall = [
    Place { piece: :steamer_trunk, x: -8, y: 0, turns: 1 },
    Place { piece: :tan_suitcase, x: 50, y: 0, is_flipped: true },
  ]
  hatboxes = [Place { piece: :rose_hatbox, x: 5, y: 0 }, Place { piece: :mint_hatbox, x: 55, y: 0 }]
  half = "half of the guests' luggage for a star."
  cases: List<(List<Place>, List<Place>, Text, Text)> = [
    ([trunk], [lost], "A bumpy ride", "Deliver {half}"),
    ([lost], [upended], "Oh, dear", "Deliver {half}"),
    ([lost, on_lost[0]], [trunk], "Not everything made it", "Deliver {half}"),
    ([lost] + on_lost, [trunk], "Not everything made it", "Start over, and deliver {half}"),
    (
      tall,
      hatboxes,
      "All delivered",
      "For a third star, start over and finish within par, which is 1 trip, with 10% of slope to spare each way.",
    ),
  ]

  (first, second, title, advice) = cases[each(0..cases.size)]
  tab = tab_with(jobs.first_day, second, settled: [first])
  roll_to_the_end(tab)
  expect tab.texts(css(".report h2, .next-star")) == [title, advice]
}
