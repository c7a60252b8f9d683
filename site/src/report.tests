import test_tabs { BrowserTab, css }
import ./helpers { cases_in, gist, jumbled }
import ./layout { Place }
import ./page_helpers { aboard, caption, roll_to_the_end, tab_with }

with test_tabs

fn summary(tab: BrowserTab) -> List<Text> {
  tab.texts(css(".report h2, .report li, .report .next-star"))
}

fn first_day(places: [Place]) -> BrowserTab {
  tab = tab_with(jobs.all[0], places)
  roll_to_the_end(tab)
  tab
}

test "a load that's lost before the cart moves is reported as such" {
  tab = first_day([Place { piece: :mint_hatbox, x: -25, y: 0 }])
  expect summary(tab) == [
    "Oh, dear",
    "The mint hatbox tipped backward on the level.",
    "Deliver half of the guests' luggage for a star.",
  ]

  expect tab.is_visible("3 cases were left on the shelf.") and tab.count(css(".won")) == 0
}

test "one spilled case costs the second star" {
  tab = first_day([
    Place { piece: :steamer_trunk, x: 5, y: 0 },
    Place { piece: :mint_hatbox, x: -17, y: 50 },
    Place { piece: :tan_suitcase, x: 20, y: 50 },
    Place { piece: :rose_hatbox, x: 30, y: 90 },
  ])
  expect summary(tab) == [
    "A bumpy ride",
    "The mint hatbox tipped backward at 10% uphill.",
    "Deliver all of it for a second star.",
  ]

  expect tab.texts(css(".sum span")) == ["3 delivered", "1 spilled", "4 loaded"]
  expect tab.count(css(".left-behind")) == 0 and tab.is_focused("Restack")
  expect tab.count(css(".report .won")) == 1 and tab.count(css("[role=tab] .won")) == 1
}

test "the last job has no next one" {
  last = jobs.all[jobs.all.size - 1]
  tab = tab_with(last, last.answers[0])
  roll_to_the_end(tab)
  expect summary(tab) == ["All delivered", "The head porter almost smiled."]
  expect caption(tab) == "Not a scratch."
  expect tab.texts(css(".report button")) == ["Restack"]
}

test "in every job, the report opens with the forecast's fall, and accounts for every case" {
  job = jobs.all[each(0..jobs.all.size)]
  pile = jumbled(job.luggage, each(1, 2, 3))
  tab = tab_with(job, layout.of(pile))
  foretold = caption(tab)
  roll_to_the_end(tab)

  sentences = tab.texts(css(".report li"))
  spilled = sentences.sum(sentence => cases_in(sentence))
  expect tab.texts(css(".sum span"))
    == ["{aboard(tab)} delivered", "{spilled} spilled", "{pile.cases.size} loaded"]
  expect tab.count(css(".spilled")) == spilled and aboard(tab) + spilled == pile.cases.size
  expect foretold.starts_with("This pile will make it") == sentences.is_empty()
  if sentences.first() is some(first) { expect gist(first) == gist(foretold) }
}
