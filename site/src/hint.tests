import ./jobs
import ./moves

test "hints lead from any start to the head porter's pile, in no more steps than there are cases" {
  job = jobs.all[each(0..jobs.all.size)]
  var pile = Pile()
  if each(false, true) {
    for piece in job.luggage { pile = moves.load(pile, piece) else pile }
  }

  for _ in job.luggage { pile = next(pile, job)?.pile else pile }
  expect next(pile, job) is none and pile == layout.stack(job.answers[0])
}

test "a hint keeps a case that can stay where it is" {
  job = jobs.all[0]
  pile = layout.stack([layout.Place { piece: :rose_hatbox, x: 80, y: 0 }])
  expect next(pile, job).map(hint => layout.of(hint.pile)) == job.answers[0][..1] + layout.of(pile)
}
