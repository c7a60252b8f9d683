import ./helpers { Drop, dropped, pile_of }
import ./route
import ./trip { Trip }
import ./words

fn verdict(pile: Pile) -> Text { words.verdict(pile, of(pile, jobs.all[0])) }

test "the forecast names the group, the way it tips and where" {
  expect verdict(Pile()) == "The cart is empty. Load it from the shelf below."
  expect verdict(pile_of([(:valise, -20, 0)]))
    == "The valise will tip backward before the cart even moves."
  expect verdict(pile_of([(:valise, -15, 0)]))
    == "The valise will tip backward on the Front step, at 1% uphill."
  expect verdict(pile_of([(:wardrobe, 20, 0)]))
    == "This pile will make it, with 1% to spare. Its weakest group downhill is the wardrobe trunk."
}

test "the forecast is what happens" (drops: List<Drop>, number: u8) {
  (pile, job) = (dropped(drops), jobs.all[Int(number) % jobs.all.size])
  var trip = Trip(pile, route.slopes(job.ramps))
  trip.finish()
  first = trip.falls.first().map(fall => (fall.footing, trip.slopes[fall.pace]))
  match of(pile, job) {
    :empty | :arrives(_, _) => expect first is none
    :topples(footing) => expect first == (footing, 0)
    :spills(footing, _, slope) => expect first == (footing, slope)
  }
}
