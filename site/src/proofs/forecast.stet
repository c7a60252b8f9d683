// Why a forecast comes true.
part of forecast

// The trip's first fall is of this group, at this slope.
spec fn fell_first(finished: Trip, footing: Footing, slope: Int) -> Bool {
  finished.falls.first() is some(first)
    and first.footing == footing
    and finished.slopes[first.pace] == slope
}

// Whatever is forecast is just what happens when the cart is rolled. The conditions are what `of`,
// `Trip.finish` and `route.slopes` claim.
pub proof fn comes_true(outlook: Forecast, finished: Trip, job: Job) {
  require outlook.is_true_of(finished.loaded, job)
  require finished.has_arrived() and route.is_laid_out(finished.slopes, job.ramps)

  claim (outlook is :empty | :arrives(_, _)) == finished.falls.is_empty()
  claim if outlook is :topples(footing) {
    fell_first(finished, footing, 0) and finished.falls[0].pace == 0
  }

  claim if outlook is :spills(footing, name, slope) {
    fell_first(finished, footing, slope)
      and (any at, ramp in job.ramps {
        ramp.name == name
          and route.start_of(job.ramps, at)
            <= finished.falls[0].pace
            < route.start_of(job.ramps, at + 1)
      })
  }

  trip.the_weakest_falls_first(finished)
  trip.arrives_whole_if_it_can(finished)
  match outlook {
    :empty => {}
    :arrives(_, _) =>
      stands_before_ramp(finished.loaded, job.ramps, finished.slopes, job.ramps.size)
    :topples(footing) => is_that_group(finished, footing, 0)
    :spills(footing, _, slope) => {
      prove every at in 0..job.ramps.size {
        if gives_way(finished.loaded, job.ramps, at, slope) {
          falls_on_ramp(finished, job.ramps, at, slope)
        }
      } by {
        stops_on_that_ramp(finished, job.ramps, at, slope)
      }

      // Only one group can go first at that slope, so it's the one that was forecast.
      is_that_group(finished, footing, slope)
    }
  }
}

spec fn falls_on_ramp(finished: Trip, ramps: [Ramp], at: Size, slope: Int) -> Bool {
  at < ramps.size
    and finished.falls.first() is some(first)
    and finished.slopes[first.pace] == slope
    and route.start_of(ramps, at) <= first.pace < route.start_of(ramps, at + 1)
}

proof fn stands_before_ramp(pile: Pile, ramps: [Ramp], paces: [Int], at: Size) {
  require route.is_laid_out(paces, ramps) and at <= ramps.size and takes_ramps(pile, ramps[..at])
  claim every pace, slope in paces {
    if pace < route.start_of(ramps, at) { physics.stands(pile, slope) }
  }

  if at > 0 {
    stands_before_ramp(pile, ramps, paces, at - 1)
    prove every slope in paces {
      if ramps[at - 1].allows(slope) { physics.stands(pile, slope) }
    } by {
      physics.stands_between(pile, 0, ramps[at - 1].slope, slope)
    }
  }
}

// The floor can't skip the slope that's just too steep, since it changes by one percent a pace.
proof fn stops_on_that_ramp(finished: Trip, ramps: [Ramp], at: Size, slope: Int) {
  spec pile = finished.loaded
  spec paces = finished.slopes

  require finished.has_arrived() and route.is_laid_out(paces, ramps)
  require gives_way(pile, ramps, at, slope)

  claim falls_on_ramp(finished, ramps, at, slope)

  trip.the_weakest_falls_first(finished)
  trip.arrives_whole_if_it_can(finished)
  stands_before_ramp(pile, ramps, paces, at)
  prove route.has_ramp(paces, ramps, at)

  spec peak = route.start_of(ramps, at) + ramps[at].slope.abs()
  if physics.stands(pile, paces[peak]) { physics.stands_between(pile, 0, paces[peak], slope) }
  prove not finished.falls.is_empty()

  spec pace = finished.falls[0].pace
  prove route.start_of(ramps, at) <= pace <= peak and ramps[at].allows(paces[pace])
  prove pace > 0 and physics.stands(pile, paces[pace - 1])
  prove -1 <= paces[pace] - paces[pace - 1] <= 1
  if paces[pace].abs() > slope.abs() { physics.stands_between(pile, 0, paces[pace - 1], slope) }
  if paces[pace].abs() < slope.abs() {
    physics.stands_between(pile, 0, if slope < 0 { slope + 1 } else { slope - 1 }, paces[pace])
  }
}

proof fn is_that_group(finished: Trip, footing: Footing, slope: Int) {
  require goes_at(finished.loaded, footing, slope)
  require finished.falls.first() is some(first) and finished.slopes[first.pace] == slope

  claim fell_first(finished, footing, slope)

  spec fallen = finished.falls[0].footing
  physics.only_one_goes_first(
    finished.loaded,
    (footing.base, footing.side),
    (fallen.base, fallen.side),
    slope,
  )
}
