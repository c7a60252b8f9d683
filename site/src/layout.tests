import ./helpers { Drop, dropped }

test "any pile can be written down and stacked again" (drops: List<Drop>) {
  pile = dropped(drops)
  expect stack(of(pile)) == pile
}

test "a case that's written down in midair is left out" {
  pile = stack([Place { piece: :valise, x: 0, y: 5 }, Place { piece: :parrot, x: 0, y: 0 }])
  expect pile.cases.map(case => case.piece()) == [:parrot]
}
