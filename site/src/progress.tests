import test_tabs { BrowserTab, css, open_tab, wait }
import ./page_helpers { aboard, middle, open_job, roll_to_the_end, stack_sensibly }

with test_tabs

fn stars_of_job(tab: BrowserTab, number: Int) -> Text? {
  tab.attribute(css("[role=tab]:nth-child({number}) .stars"), "aria-label")
}

test "a good pile earns three stars, which a worse try doesn't take away" {
  tab = open_tab("/")
  tab.set_frame_rate(10)
  stack_sensibly(tab)
  tab.click("Roll the cart")
  expect stars_of_job(tab, 1) == "0 of 3 stars"
  wait(15s)
  expect tab.texts(css(".sum span")) == ["4 delivered", "0 spilled", "4 loaded"]
  expect tab.is_visible("All delivered") and stars_of_job(tab, 1) == "3 of 3 stars"

  tab.click("Restack")
  tab.click("Select Mint hatbox")
  tab.click("Take off")
  roll_to_the_end(tab)
  expect tab.attribute(css(".report .stars"), "aria-label") == "1 of 3 stars"
  expect tab.is_visible("Safe, but not everything")
    and tab.is_visible("2 cases were left on the shelf.")
  tab.reload()
  expect stars_of_job(tab, 1) == "3 of 3 stars"
}

test "the next job starts with an empty cart and nothing to undo" {
  tab = open_tab("/")
  stack_sensibly(tab)
  roll_to_the_end(tab)
  tab.click("Next job")
  expect tab.texts(css("h2")) == ["The Admiral"] and tab.count(css(".tile")) == 5
  expect aboard(tab) == 0 and tab.is_disabled("Undo")
  expect tab.texts(css(".needed")) == ["The route needs 50%", "None on this route"]
}

test "each job keeps its pile, through an undo, a redo and a reload" {
  tab = open_tab("/")
  tab.click("Clear the cart")
  open_job(tab, 2)
  tab.click("Load Sea chest")
  tab.click("Turn")
  tab.click("Move left")
  tab.click("Undo")
  tab.reload()
  expect tab.texts(css("h2")) == ["The Admiral"] and middle(tab, "sea_chest") == "0 -59"
  open_job(tab, 1)
  expect aboard(tab) == 0

  for step in ["Load Mint hatbox", "Undo", "Redo"] { tab.click(step) }
  tab.reload()
  expect aboard(tab) == 1
}

test "opening another job in the middle of a ride earns nothing in either" {
  tab = open_tab("/")
  stack_sensibly(tab)
  tab.click("Roll the cart")
  wait(1s)
  open_job(tab, 2)
  wait(20s)
  expect not tab.is_visible("Restack")
  expect stars_of_job(tab, 1) == "0 of 3 stars" and stars_of_job(tab, 2) == "0 of 3 stars"
}

test "two tabs on different jobs keep each other's work" {
  (first, second) = (open_tab("/"), open_tab("/"))
  open_job(second, 2)
  first.click("Load Mint hatbox")
  second.click("Load Valise")
  first.click("Undo")
  first.reload()
  expect first.texts(css(".aboard text")) == ["8 kg"]
  open_job(first, 1)
  expect aboard(first) == 3
}

test "a saved pile can't break the rules or bring in other luggage" {
  tab = open_tab("/")
  written = `
    {"open_job": "Gone", "piles": {"First Day": [
      {"piece": "mint_hatbox", "x": 0, "y": 0}, {"piece": "mint_hatbox", "x": 50, "y": 0},
      {"piece": "parrot", "x": 50, "y": 0}, {"piece": "rose_hatbox", "x": 0, "y": 90}]}}
    `
  tab.store(:local, "luggage-cart", written)
  tab.reload()
  expect tab.texts(css(".aboard text")) == ["4 kg"]
}

test "muting is remembered" {
  tab = open_tab("/")
  expect tab.attribute("Mute", "aria-pressed") == "false"
  tab.click("Mute")
  tab.reload()
  expect tab.attribute("Mute", "aria-pressed") == "true"
}

test "a move in a tab that was opened earlier doesn't wipe out the pile built since" {
  (first, second) = (open_tab("/"), open_tab("/"))
  stack_sensibly(first)
  second.click("Select Rose hatbox")
  second.click("Take off")
  first.reload()
  expect first.texts(css(".aboard text")) == ["38 kg", "14 kg", "4 kg"]
}
