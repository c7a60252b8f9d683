import test_tabs { BrowserTab, becomes_true, css, wait }
import ./helpers { jumbled }
import ./jobs
import ./layout { Place }
import ./page_helpers { is_inside, tab_with }

with test_tabs

fn are_in_picture(tab: BrowserTab, target: Str) -> List<Bool> {
  picture = tab.bounding_box(css("#scene"))
  tab.bounding_boxes(target).map(box => is_inside(box, picture))
}

fn shows_every_mark(tab: BrowserTab) -> Bool {
  are_in_picture(tab, css("#rig .weight-mark")).all(it => it)
}

test "the camera keeps the fullest load in view on every trial slope" {
  tab = tab_with(jobs.boat_train, jobs.boat_train.answers[0])
  tab.resize(each(340, 1280), 760)
  for slope in -70..=70 by 35 {
    tab.type("Try a slope", "{slope}")
    expect shows_every_mark(tab)
  }
}

test "the camera follows a ride to its fall, and on to the end" {
  set_time_limit(120s)
  tab = tab_with(jobs.first_day, [
    Place { piece: :steamer_trunk, x: 25, y: 0, turns: 3 },
    Place { piece: :tan_suitcase, x: 30, y: 90, turns: 1 },
    Place { piece: :mint_hatbox, x: 50, y: 150 },
  ])
  tab.resize(340, 760)
  tab.set_frame_rate(5)
  tab.click("Roll the cart")
  expect becomes_true(20s, () => tab.count(css(".tipping")) > 0)
  while tab.count(css(".report")) == 0 {
    expect shows_every_mark(tab)
    wait(400ms)
  }

  expect tab.texts(css(".sum span")) == ["2 delivered", "1 spilled", "3 loaded"]
}

test "on a phone, a whole load that goes over backward is seen where it lands" {
  tab = tab_with(jobs.first_day, [
    Place { piece: :steamer_trunk, x: -25, y: 0 },
    Place { piece: :tan_suitcase, x: -25, y: 50 },
    Place { piece: :rose_hatbox, x: -25, y: 90 },
    Place { piece: :mint_hatbox, x: -25, y: 120 },
  ])
  tab.resize(390, 800)
  tab.set_frame_rate(10)
  tab.click("Roll the cart")
  expect becomes_true(20s, () => tab.count(css(".spilled")) > 0)
  wait(900ms)
  expect are_in_picture(tab, css(".spilled")) == [true, true, true, true]
}

test "in a window of any shape, each fall of a careless load is seen where it lands" {
  set_time_limit(120s)
  (job, width, height) =
    each((jobs.boat_train, 390, 800), (jobs.wedding, 900, 1600), (jobs.band, 1280, 800))
  tab = tab_with(job, layout.of(jumbled(job.luggage, 6)))
  tab.resize(width, height)
  tab.set_frame_rate(10)
  tab.click("Roll the cart")
  var seen = 0
  while tab.count(css(".report")) == 0 {
    wait(200ms)
    if tab.count(css(".spilled")) == seen { continue }

    // A case is in the air for 600 ms, and the cart waits for 250 more.
    wait(600ms)
    landed = are_in_picture(tab, css(".spilled"))
    expect landed[seen..].all(it => it) and are_in_picture(tab, css(".cart")) == [true]
    seen = landed.size
  }

  expect seen > 3
}
