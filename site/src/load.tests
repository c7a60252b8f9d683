import test_tabs { BrowserTab, becomes_true, css, open_tab, wait }
import ./helpers { jumbled }
import ./jobs
import ./layout { Place }
import ./page_helpers { tab_with }

with test_tabs

// How each of the first job's cases is turned over a corner, from the bottom of the pile up.
fn tilts(tab: BrowserTab) -> List<Text> {
  pieces: List<Text> = ["tan_suitcase", "rose_hatbox", "steamer_trunk"]
  pieces.map(piece => tab.attribute(css("g:has(> [data-piece={piece}])"), "transform") else "")
}

fn degrees(tilt: Str) -> F64 {
  (tilt.strip_prefix("rotate(")?.cut(' ').0.to_float()) else panic("that isn't a rotation")
}

fn plumb_line(tab: BrowserTab) -> Text? { tab.attribute(css(".plumb"), "d") }

test "the weakest group goes over its own corner, and the case under it stays put" {
  tab = open_tab("/")
  tab.type("Try a slope", each("18", "70"))
  expect tilts(tab) == ["", "rotate(7 5 -64)", "rotate(7 5 -64)"]
}

test "the outline fits each case of the group" {
  tab = open_tab("/")
  outline = css("[data-member=steamer_trunk]")
  expect ["x", "y", "width", "height"].map(name => tab.attribute(outline, name) else "")
    == ["-30", "-144", "90", "50"]
}

test "the plumb line hangs from the group's weight, and follows it over either corner" {
  // Forward, the weight is 7.95 inside the corner at 5, -64 and 44.88 above it, before it turns by
  // 7 degrees.
  tab = open_tab("/")
  tab.type("Try a slope", "18")
  expect plumb_line(tab) == "M 2.58 -109.51 L 10.77 -64"
  mark = tab.attribute(css(".plumb-line .weight-mark"), "transform") else ""
  expect mark.starts_with("translate(2.57") and mark.contains(" -109.51")

  // Backward, it's 32.71 inside the corner at -40, -24 and 69.89 above it.
  tab.type("Try a slope", "-46")
  expect plumb_line(tab) == "M -7.29 -93.89 L -39.44 -24"
  tab.type("Try a slope", "-47")
  expect plumb_line(tab) == "M -16.05 -97.36 L -50.53 -24"
}

test "on a ride the plumb line swings with the floor, and then one group goes over and lands" {
  tab = open_tab("/")
  tab.set_frame_rate(10)
  tab.click("Roll the cart")
  expect becomes_true(10s, () => tab.is_visible("14% uphill"))
  expect plumb_line(tab) == "M -7.29 -93.89 L -17.08 -24"

  expect becomes_true(20s, () => tab.count(css(".tipping")) > 0)
  wait(1s)
  [under, base, carried] = tilts(tab) else panic("there are three cases")
  expect under == "" and base == carried and base.ends_with(" 5 -64)")
  expect 5.0 < degrees(base) < 32.0

  // The ramp slopes by 10 to 17 degrees where the trunk lands, upside down.
  expect becomes_true(20s, () => tab.is_visible("Restack"))
  landed = tab.attribute(css(".spilled:has(.steamer_trunk)"), "transform") else ""
  expect 190.0 < degrees(landed.cut_text(") ").1?.replace(")", " ") else "") < 197.0
}

test "a falling group is drawn in front of its neighbor, whichever was set down first" {
  places = [
    Place { piece: :wardrobe, x: 0, y: 0 },
    Place { piece: :steamer_trunk, x: 50, y: 0, turns: 3 },
  ]
  tab = tab_with(jobs.boat_train, if each(false, true) { places.reversed() } else { places })

  // The wardrobe trunk weighs 30 kg, and what's drawn last is in front.
  tab.type("Try a slope", "40")
  expect tab.texts(css(".tipping text")) == ["30 kg"]
  expect tab.texts(css(".aboard text")) == ["38 kg", "30 kg"]

  tab.set_frame_rate(5)
  tab.click("Roll the cart")
  expect becomes_true(30s, () => tab.count(css(".tipping")) > 0)
  expect tab.is_visible("The wardrobe trunk tipped forward at 32% downhill.")
  expect tab.texts(css(".aboard text")) == ["38 kg", "30 kg"]
}

// Every piece has a different weight, so its label tells which it is.
fn is_tipping_group_in_front(tab: BrowserTab) -> Bool {
  (drawn, tipping) = (tab.texts(css(".aboard text")), tab.texts(css(".tipping text")))
  drawn[drawn.size - tipping.size..] == tipping
}

test "in every job, no case that stays is drawn over one that's tipping on a trial slope" {
  job = jobs.all[each(0..jobs.all.size)]
  tab = tab_with(job, layout.of(jumbled(job.luggage, 5)))
  for slope in -70..=70 by 35 {
    tab.type("Try a slope", "{slope}")
    expect is_tipping_group_in_front(tab)
  }
}

test "in no frame of a ride is a case that stays drawn over one that's tipping" {
  set_time_limit(120s)
  job = each(jobs.milliner, jobs.boat_train)
  tab = tab_with(job, layout.of(jumbled(job.luggage, 5)))
  tab.set_frame_rate(10)
  tab.click("Roll the cart")
  always(() => is_tipping_group_in_front(tab), () => wait(35s))
  expect tab.count(css(".report li")) > 1
}
