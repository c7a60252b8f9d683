import test_tabs { BrowserTab, becomes_true, css, wait }
import ./jobs
import ./layout { Place }
import ./page_helpers { tab_with }

with test_tabs

fn shows_every_mark(tab: BrowserTab) -> Bool {
  picture = tab.bounding_box(css("#scene"))
  tab.bounding_boxes(css("#rig .weight-mark")).all(mark => {
    picture.x <= mark.x <= picture.x + picture.width - mark.width
      and picture.y <= mark.y <= picture.y + picture.height - mark.height
  })
}

test "the camera keeps the fullest load in view on every trial slope" {
  tab = tab_with(jobs.all[7], jobs.all[7].answer)
  tab.resize(each(340, 1280), 760)
  for slope in -70..=70 by 35 {
    tab.type("Try a slope", "{slope}")
    expect shows_every_mark(tab)
  }
}

test "the camera follows a ride to its fall, and on to the end" {
  set_time_limit(120s)
  tab = tab_with(jobs.all[0], [
    Place { piece: :steamer_trunk, x: 25, y: 0, turns: 3 },
    Place { piece: :tan_suitcase, x: 30, y: 90, turns: 1 },
    Place { piece: :mint_hatbox, x: 50, y: 150 },
  ])
  tab.resize(340, 760)
  tab.set_frame_rate(5)
  tab.click("Roll the cart")
  expect becomes_true(20s, () => tab.count(css(".tipping")) > 0)
  while tab.count(css(".report")) == 0 {
    expect shows_every_mark(tab)
    wait(400ms)
  }

  expect tab.texts(css(".sum span")) == ["2 delivered", "1 spilled", "3 loaded"]
}
