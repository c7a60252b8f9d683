import test_tabs { BrowserTab, css, open_tab }
import ./page_helpers {
  caption, count, open_job, roll_and_go_back, roll_to_the_end, tab_with, take_every_hint,
}

with test_tabs

fn titled(title: Str) -> Job {
  all.first_where(job => job.title == title) else panic("no job is called {title}")
}

// Every test that needs a particular job names it by one of these.
pub const first_day = titled("First Day")
pub const admiral = titled("The Admiral")
pub const milliner = titled("The Milliner")
pub const professor = titled("The Professor")
pub const band = titled("The Band")
pub const duchess = titled("The Duchess")
pub const wedding = titled("The Wedding")
pub const boat_train = titled("The Boat Train")
pub const opera = titled("The Opera Company")
pub const winter = titled("Closing for the Winter")

test "the last two jobs have all but the small luggage and then all of it, which is too much for a cart" {
  small: List<Piece> = [:rose_hatbox, :mint_hatbox, :black_hatbox, :top_hat_box, :strongbox]
  expect opera.luggage == Piece.all.filter(piece => not small.has(piece))
  expect opera.par() == 2 and opera.ramps.map(ramp => Int(ramp.slope)) == [-42, 46]
  expect winter.luggage == Piece.all
  expect winter.par() == 3 and winter.ramps.map(ramp => Int(ramp.slope)) == [30, -56, 54]
  expect opera.luggage.sum(piece => Int(piece.width) * piece.height) > 150 * 190
}

fn opera_first_trip(red_suitcase_x: layout.Centimeters) -> List<Place> {
  [
    Place { piece: :trombone, x: -10, y: 0, turns: 2 },
    Place { piece: :steamer_trunk, x: 30, y: 20 },
    Place { piece: :wardrobe, x: -20, y: 20, turns: 2, is_flipped: true },
    Place { piece: :hamper, x: 35, y: 70, is_flipped: true },
    Place { piece: :red_suitcase, x: red_suitcase_x, y: 100, turns: 2 },
  ]
}

fn verdict(tab: BrowserTab) -> (List<Text>, Int) {
  (tab.texts(css(".report h2, .whole-job, .next-star")), tab.count(css(".report .won")))
}

test "The Opera Company earns three stars only with 10% to spare on both trips" {
  set_time_limit(120s)
  (x, spare, stars, advice) = each(
    (40, 27, 3, "The head porter almost smiled."),
    (
      55,
      8,
      2,
      "For a third star, start over and have 10% of slope to spare each way on every trip. Trip 1 had less.",
    ),
  )
  tab = tab_with(opera, opera_first_trip(x))
  expect tab.texts(css(".par")) == ["Par 2 The head porter takes 2 trips, and you may take 3."]
  expect caption(tab).contains("with {spare}% to spare")
  roll_to_the_end(tab)
  expect tab.texts(css(".sum span")) == ["5 delivered", "0 spilled", "5 loaded"]
  expect verdict(tab)
    == (["Safe, but not everything", "Deliver half of the guests' luggage for a star."], 0)
  tab.click("Go back for the rest")

  // The rest goes as the head porter takes it, so the stars depend on the first trip alone.
  take_every_hint(tab)
  expect caption(tab).contains("with 27% to spare")
  roll_to_the_end(tab)
  whole = "Whole job: 12 delivered + 0 spilled + 0 waiting = 12"
  expect verdict(tab) == (["All delivered", whole, advice], stars)
}

test "when only the last trip is short of slope to spare, there's no need to start over" {
  tab = tab_with(opera, opera_first_trip(55), settled: [opera.answers[1]])
  roll_to_the_end(tab)
  expect tab.texts(css(".next-star")) == ["For a third star, have 10% of slope to spare each way."]
}

test "hints alone close the hotel for the winter with three stars, whatever was loaded first" {
  set_time_limit(120s)
  tab = open_tab("/")
  open_job(tab, winter)
  expect count(tab) == "Trip 1 of 4: 0 delivered + 0 spilled + 0 aboard + 17 waiting = 17"
  tab.click("Load {each("Valise", "Grandfather clock")}")
  for _ in 0..2 {
    take_every_hint(tab)
    roll_and_go_back(tab)
  }

  expect count(tab) == "Trip 3 of 4: 11 delivered + 0 spilled + 0 aboard + 6 waiting = 17"
  take_every_hint(tab)
  roll_to_the_end(tab)
  whole = "Whole job: 17 delivered + 0 spilled + 0 waiting = 17"
  expect verdict(tab) == (["All delivered", whole, "The head porter almost smiled."], 3)
}

test "starting over from a third trip returns to the first, and not the second" {
  tab = tab_with(winter, [], settled: winter.answers[..2])
  tab.click("Start over")
  expect count(tab) == "Trip 1 of 4: 0 delivered + 0 spilled + 6 aboard + 11 waiting = 17"
  expect tab.is_visible("Select Trombone case")
}
