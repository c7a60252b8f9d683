import ./helpers { Drop, dropped, pile_of }
import ./route { Slope }
import ./words

fn verdict(pile: Pile) -> Text { words.verdict(pile, of(pile, jobs.first_day)) }

test "the forecast names the group, the way it tips and where" {
  expect verdict(Pile()) == "The cart is empty. Load it from the shelf below."
  expect verdict(pile_of([(:valise, -20, 0)]))
    == "The valise will tip backward before the cart even moves."
  expect verdict(pile_of([(:valise, -15, 0)]))
    == "The valise will tip backward on the Front step, at 1% uphill."
  expect verdict(pile_of([(:wardrobe, -20, 0)]))
    == "This pile will make it, with 1% to spare. Its weakest group uphill is the wardrobe trunk."
  expect verdict(pile_of([(:wardrobe, 20, 0)]))
    == "This pile will make it, with 1% to spare. Its weakest group downhill is the wardrobe trunk."
}

test "the forecast names the first ramp that's too steep, where several go the same way" {
  // The wardrobe takes 46% uphill and 31% downhill.
  pile = pile_of([(:wardrobe, 20, 0)])
  routes: List<(List<Slope>, Text)> = [
    ([32, -50, 60], "forward on the ramp 1, at 32% downhill."),
    ([31, 40, 60], "forward on the ramp 2, at 32% downhill."),
    ([-46, 31, 32], "forward on the ramp 3, at 32% downhill."),
    ([-47, 60, -60], "backward on the ramp 1, at 47% uphill."),
    ([-46, -50, -60], "backward on the ramp 2, at 47% uphill."),
  ]

  for (slopes, ending) in routes {
    ramps = List.filled_by(slopes.size, at => Ramp { name: "ramp {at + 1}", slope: slopes[at] })
    expect words.verdict(pile, of(pile, Job { ..jobs.first_day, ramps }))
      == "The wardrobe trunk will tip {ending}"
  }
}

test "the forecast is what happens" (drops: List<Drop>, number: u8) {
  (pile, job) = (dropped(drops), jobs.all[Int(number) % jobs.all.size])
  var trip = Trip(pile, route.slopes(job.ramps))
  trip.finish()
  first = trip.falls.first().map(fall => (fall.footing, trip.slopes[fall.pace]))
  match of(pile, job) {
    :empty | :arrives(_, _) => expect first is none
    :topples(footing) => expect first == (footing, 0)
    :spills(footing, _, slope) => expect first == (footing, slope)
  }
}
