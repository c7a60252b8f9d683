import random
import test_tabs { BrowserTab, css, open_tab }
import ./jobs
import ./page_helpers {
  aboard, count, drawn_pile, first_trip, open_job, roll_and_go_back, second_trip,
  second_trip_loaded,
}

with test_tabs

fn chart(tab: BrowserTab) -> List<Text> { tab.texts(css(".groups li")) }

test "clearing the cart can be undone" {
  tab = open_tab("/")
  tab.click("Clear the cart")
  expect aboard(tab) == 0 and tab.is_disabled("Clear the cart")
  tab.click("Undo")
  expect aboard(tab) == 3
}

test "a pile that a hint took apart can be had back after a look at another job" {
  tab = open_tab("/")
  tab.click("Load Mint hatbox")
  tab.click("Hint")
  expect aboard(tab) == 1
  open_job(tab, jobs.admiral)
  open_job(tab, jobs.first_day)
  tab.press("ctrl+z")
  expect aboard(tab) == 4
}

test "however the work is spread over the jobs, Undo retraces each one's piles and Redo returns" {
  set_time_limit(120s)
  tab = open_tab("/")
  var rng = random.new(each(1, 2)), piles = Map<Int, List<List<Text>>>()
  for _ in 0..12 {
    at = rng.below(3)
    open_job(tab, jobs.all[at])
    edit seen = piles.get_or_insert(at, [chart(tab)])
    tab.click(if rng.below(2) == 0 { "Hint" } else { css(".tile:nth-child({1 + rng.below(4)})") })
    if seen.last() != chart(tab) { seen.push(chart(tab)) }
  }

  for (key, is_back) in [("ctrl+z", true), ("ctrl+shift+z", false)] {
    for at, seen in piles {
      open_job(tab, jobs.all[at])
      for pile in if is_back { seen.reversed() } else { seen } {
        expect chart(tab) == pile
        tab.press(key)
      }
    }
  }
}

test "going back and starting over are each one step for Undo and Redo" {
  tab = open_tab("/")
  opening = drawn_pile(tab)
  expect not tab.is_visible("Start over")
  roll_and_go_back(tab)
  tab.press("ctrl+z")
  expect count(tab) == first_trip and drawn_pile(tab) == opening and tab.is_disabled("Undo")
  tab.click("Redo")
  expect count(tab) == second_trip

  tab.click("Load Mint hatbox")
  tab.reload()
  expect count(tab) == second_trip_loaded
  tab.click("Start over")
  expect count(tab) == first_trip and drawn_pile(tab) == opening
  expect tab.is_visible("Load Mint hatbox") and tab.count(css(".gone")) == 0
  tab.press("ctrl+z")
  expect count(tab) == second_trip_loaded and tab.texts(css(".aboard text")) == ["4 kg"]
  tab.click("Redo")
  expect count(tab) == first_trip
}

test "clearing the cart touches only this trip" {
  tab = open_tab("/")
  roll_and_go_back(tab)
  for step in ["Load Mint hatbox", "Clear the cart"] { tab.click(step) }
  expect count(tab) == second_trip
}

test "Stop, Restack, closing the report and reloading all keep the earlier trips, and no more" {
  tab = open_tab("/")
  roll_and_go_back(tab)
  for step in ["Load Mint hatbox", "Roll the cart"] { tab.click(step) }
  expect tab.is_disabled("Start over")
  way = each("Stop", "Restack", "escape", "reload")
  if way != "Stop" { tab.click("Skip") }
  match way {
    "escape" => tab.press(way)
    "reload" => tab.reload()
    else => tab.click(way)
  }

  expect count(tab) == second_trip_loaded
}
