import json
import random
import test_tabs { BrowserTab, css, open_tab, wait }
import ./jobs
import ./page_helpers {
  aboard, count, drawn_pile, is_drawn, job_tab, middle, notices, open_job, roll_and_go_back,
  roll_to_the_end, safe_slopes, saved_text, second_trip, second_trip_loaded, stack_sensibly,
  tab_with,
}

with test_tabs

fn stars_of_job(tab: BrowserTab, job: Job) -> Text? {
  tab.attribute(css("{job_tab(job)} .stars"), "aria-label")
}

test "a good pile earns three stars, which a worse try doesn't take away" {
  tab = open_tab("/")
  tab.set_frame_rate(10)
  stack_sensibly(tab)
  tab.click("Roll the cart")
  expect stars_of_job(tab, jobs.first_day) == "0 of 3 stars"
  wait(15s)
  expect tab.texts(css(".sum span")) == ["4 delivered", "0 spilled", "4 loaded"]
  expect tab.is_visible("All delivered") and stars_of_job(tab, jobs.first_day) == "3 of 3 stars"

  tab.click("Restack")
  tab.click("Select Mint hatbox")
  tab.click("Take off")
  roll_to_the_end(tab)
  expect tab.attribute(css(".report .stars"), "aria-label") == "1 of 3 stars"
  expect tab.is_visible("Safe, but not everything")
    and tab.is_visible("2 cases were left on the shelf.")
  tab.reload()
  expect stars_of_job(tab, jobs.first_day) == "3 of 3 stars"
}

test "the next job starts with an empty cart and nothing to undo" {
  tab = open_tab("/")
  stack_sensibly(tab)
  roll_to_the_end(tab)
  tab.click("Next job")
  expect tab.texts(css("h2")) == ["The Admiral"] and tab.count(css(".tile")) == 5
  expect aboard(tab) == 0 and tab.is_disabled("Undo")
  expect tab.texts(css(".needed")) == ["The route needs 50%", "None on this route"]
}

test "each job keeps its pile, through an undo, a redo and a reload" {
  tab = open_tab("/")
  tab.click("Clear the cart")
  open_job(tab, jobs.admiral)
  tab.click("Load Sea chest")
  tab.click("Turn")
  tab.click("Move left")
  tab.click("Undo")
  tab.reload()
  expect tab.texts(css("h2")) == ["The Admiral"] and middle(tab, "sea_chest") == "0 -59"
  open_job(tab, jobs.first_day)
  expect aboard(tab) == 0

  for step in ["Load Mint hatbox", "Undo", "Redo"] { tab.click(step) }
  tab.reload()
  expect aboard(tab) == 1
}

test "opening another job in the middle of a ride earns nothing in either" {
  tab = open_tab("/")
  stack_sensibly(tab)
  tab.click("Roll the cart")
  wait(1s)
  open_job(tab, jobs.admiral)
  wait(20s)
  expect not tab.is_visible("Restack")
  expect stars_of_job(tab, jobs.first_day) == "0 of 3 stars"
    and stars_of_job(tab, jobs.admiral) == "0 of 3 stars"
}

test "two tabs on different jobs keep each other's work" {
  (first, second) = (open_tab("/"), open_tab("/"))
  open_job(second, jobs.admiral)
  first.click("Load Mint hatbox")
  second.click("Load Valise")
  first.click("Undo")
  first.reload()
  expect first.texts(css(".aboard text")) == ["8 kg"]
  open_job(first, jobs.first_day)
  expect aboard(first) == 3
}

test "a saved pile can't break the rules or bring in other luggage" {
  tab = open_tab("/")
  written = `
    {"open_job": "Gone", "piles": {"First Day": [
      {"piece": "mint_hatbox", "x": 0, "y": 0}, {"piece": "mint_hatbox", "x": 50, "y": 0},
      {"piece": "parrot", "x": 50, "y": 0}, {"piece": "rose_hatbox", "x": 0, "y": 90}]}}
    `
  tab.store(:local, "luggage-cart", written)
  tab.reload()
  expect tab.texts(css(".aboard text")) == ["4 kg"]
}

test "muting is remembered" {
  tab = open_tab("/")
  expect tab.attribute("Mute", "aria-pressed") == "false"
  tab.click("Mute")
  tab.reload()
  expect tab.attribute("Mute", "aria-pressed") == "true"
}

test "a move in a tab that was opened earlier doesn't wipe out the pile built since" {
  (first, second) = (open_tab("/"), open_tab("/"))
  stack_sensibly(first)
  second.click("Select Rose hatbox")
  second.click("Take off")
  first.reload()
  expect first.texts(css(".aboard text")) == ["38 kg", "14 kg", "4 kg"]
}

const editing_keys: List<Text> = ["r", "f", "left", "right", "up", "down", "backspace", "p", "h"]

test "two tabs on one job show the same pile, and Undo takes back only a tab's own step" {
  set_time_limit(120s)
  tabs = [open_tab("/"), open_tab("/")]
  var rng = random.new(each(1, 2, 3)), pile = drawn_pile(tabs[0])

  // Each step that was taken: which tab took it, and the pile before and after.
  var steps = List<(Int, List<Text>, List<Text>)>()
  for _ in 0..20 {
    who = rng.below(2)
    (tab, before) = (tabs[who], copy pile)
    match rng.below(5) {
      0 => {
        tab.press("ctrl+z")
        pile = drawn_pile(tab)
        expect pile == before or steps.has((who, pile, before))
      }
      1 => {
        tab.press("ctrl+shift+z")
        pile = drawn_pile(tab)
        expect pile == before or steps.has((who, before, pile))
      }
      else => {
        tab.click(css(".tile:nth-child({1 + rng.below(4)})"))
        picked = drawn_pile(tab)
        tab.press(editing_keys[rng.below(editing_keys.size)])
        pile = drawn_pile(tab)
        steps.extend([(who, before, picked), (who, picked, pile)])
      }
    }

    expect drawn_pile(tabs[1 - who]) == pile
  }
}

test "no step saves over a pile that its tab hasn't heard of" {
  tab = open_tab("/")
  for step in ["Load Mint hatbox", "Turn", "Undo"] { tab.click(step) }

  // A tab that's asleep, or was left by the Back button, misses what the others save.
  newer = "\{\"piles\": \{\"First Day\": {json.encode(jobs.first_day.answers[0])}}}"
  tab.store(:local, "luggage-cart", newer, is_heard: false)
  tab.click(
    each("Undo", "Redo", "Flip", "Move left", "Take off", "Pull out", "Clear the cart", "Hint")
  )
  expect tab.is_visible("This pile was changed in another tab. Here it is as it stands now.")
  tab.reload()
  expect safe_slopes(tab) == ["109%", "113%"]
}

test "with no room to save, each job still keeps its pile for the visit, and the page says so" {
  tab = open_tab("/")
  tab.set_storage_full(true)
  stack_sensibly(tab)
  open_job(tab, jobs.admiral)
  open_job(tab, jobs.first_day)
  expect aboard(tab) == 4 and tab.is_visible("Your changes couldn't be saved on this device.")
}

test "Undo doesn't erase what another tab has done since, but outlasts its work on other jobs" {
  (first, second) = (open_tab("/"), open_tab("/"))
  first.click("Load Mint hatbox")
  open_job(second, jobs.admiral)
  second.click("Load Valise")
  expect not first.is_disabled("Undo")
  open_job(second, jobs.first_day)
  second.click("Clear the cart")
  expect first.is_disabled("Undo") and aboard(first) == 0
}

test "what was saved before a job could take several trips opens as trip 1, with its stars" {
  tab = open_tab("/")
  written = `
    {"open_job": "The Admiral", "stars": {"First Day": 3, "The Admiral": 1}, "is_muted": false,
      "piles": {"The Admiral": [
        {"piece": "sea_chest", "x": 15, "y": 0, "turns": 1, "is_flipped": false}]}}
    `
  tab.store(:local, "luggage-cart", written)
  tab.reload()
  expect count(tab) == "Trip 1 of 2: 0 delivered + 0 spilled + 1 aboard + 4 waiting = 5"
  expect middle(tab, "sea_chest") == "-15 -59"
  expect stars_of_job(tab, jobs.first_day) == "3 of 3 stars"
    and stars_of_job(tab, jobs.admiral) == "1 of 3 stars"
}

const job_changed = "This job was changed in another tab. Here it is as it stands now."

test "a tab with an empty cart can't load a case that's been settled without its hearing" {
  job = jobs.first_day
  tab = tab_with(job, [])
  tab.store(:local, "luggage-cart", saved_text(job, [], settled: [job.start]), is_heard: false)
  tab.click("Load Tan suitcase")
  expect notices(tab) == [job_changed] and count(tab) == second_trip
}

test "when one tab goes back, another's report closes, and it shows the same trip" {
  (first, second) = (open_tab("/"), open_tab("/"))
  roll_to_the_end(second)
  expect second.count(css(".report")) == 1
  roll_and_go_back(first)
  expect second.count(css(".report")) == 0 and notices(second) == []
  expect count(first) == second_trip and count(second) == second_trip
}

test "a tab that hasn't heard that a trip is settled doesn't settle it again" {
  (tab, elsewhere) = (open_tab("/"), open_tab("/", browser: "another"))
  roll_to_the_end(tab)
  roll_and_go_back(elsewhere)
  newer = elsewhere.stored(:local, "luggage-cart") else panic("going back is saved")
  tab.store(:local, "luggage-cart", newer, is_heard: false)
  tab.click("Go back for the rest")
  expect notices(tab) == [job_changed] and count(tab) == second_trip
  expect tab.count(css(".report")) == 0 and tab.is_disabled("Undo")
  expect tab.stored(:local, "luggage-cart") == newer
}

test "a report closes when the earlier trips change, even though the pile is the same" {
  (job, mint) = (jobs.first_day, [jobs.first_day.answers[0][1]])
  tab = tab_with(job, mint)
  roll_to_the_end(tab)
  tab.store(:local, "luggage-cart", saved_text(job, mint, settled: [job.start]))
  expect tab.count(css(".report")) == 0
  expect count(tab) == second_trip_loaded
}

test "a tab that's out of date can't start over" {
  (job, mint) = (jobs.first_day, [jobs.first_day.answers[0][1]])
  tab = tab_with(job, [], settled: [job.start])
  tab.store(:local, "luggage-cart", saved_text(job, mint, settled: [job.start]), is_heard: false)
  tab.click("Start over")
  expect notices(tab) == [job_changed]
  tab.reload()
  expect count(tab) == second_trip_loaded
}

// Reads the shelf and the picture, and says what the count should be. A case that's drawn on the
// cart has to have a tile that's ticked, and so not one that's marked as gone.
fn count_by_eye(tab: BrowserTab, job: Job) -> Text {
  stamps = tab.texts(css(".gone strong"))
  (delivered, spilled) =
    (stamps.count(it => it == "Delivered"), stamps.count(it => it == "Spilled"))
  drawn = job.luggage.filter(piece => is_drawn(tab, piece))
  expect tab.texts(css(".tile.loaded > span")) == drawn.map(piece => Text(piece.title))
  waiting = tab.count(css("button.tile:not(.loaded)"))
  expect delivered + spilled + drawn.size + waiting == job.luggage.size
  "{delivered} delivered + {spilled} spilled + {drawn.size} aboard + {waiting} waiting = {job.luggage.size}"
}

test "whatever two tabs do and undo, each case is in just one place, and both show the same" {
  set_time_limit(120s)
  job = jobs.opera
  tabs = [tab_with(job, []), open_tab("/")]
  var rng = random.new(each(1, 2)), trips_seen = Set<Text>()
  for _ in 0..30 {
    tab = tabs[rng.below(2)]
    match rng.below(8) {
      0 => tab.press("ctrl+z")
      1 => for key in ["ctrl+z", "ctrl+shift+z"] { tab.press(key) }
      2 => if tab.is_visible("Start over") { tab.click("Start over") } else { tab.reload() }
      3 | 4 if not tab.is_disabled("Roll the cart") => {
        roll_to_the_end(tab)
        way_on = "Go back for the rest"
        tab.click(if tab.is_visible(way_on) { way_on } else { "Restack" })
      }
      else => tab.click(css(".tile:nth-child({1 + rng.below(job.luggage.size)})"))
    }

    expect count(tabs[0]) == count(tabs[1])
    for it in tabs {
      expect it.texts(css(".count span")) == [count_by_eye(it, job)]
    }

    trips_seen.add(count(tab).cut(':').0)
  }

  expect trips_seen.size == 3
}
