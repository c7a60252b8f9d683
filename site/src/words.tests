import ./helpers { Drop, cases_in, dropped, gist }
import ./jobs
import ./route

test "for any pile, the first fall is told as it was forecast, and the falls add up to what's lost" (
  drops: List<Drop>,
  number: u8,
) {
  (pile, job) = (dropped(drops), jobs.all[Int(number) % jobs.all.size])
  var trip = Trip(pile, route.slopes(job.ramps))
  trip.finish()

  sentences = trip.falls.map(it => fall(it, trip))
  expect sentences.sum(sentence => cases_in(sentence)) == pile.cases.size - trip.aboard.cases.size
  if sentences.first() is some(first) {
    expect gist(first) == gist(verdict(pile, forecast.of(pile, job)))
  }
}
