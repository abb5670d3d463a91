const twig = Twig { oak: 0, number: 0 }
const next_twig = Twig { oak: 0, number: 1 }

test "an acorn is followed from its twig to a beak, until it's eaten" {
  var acorns = Acorns()
  acorns.grow(twig)
  expect acorns.place_of(0) == Place.hanging(twig)
  expect acorns.move(:hanging(twig), :carried(3))
  expect acorns.place_of(0) == Place.carried(3)
  expect acorns.use_up(:carried(3), :eaten)
  expect acorns.place_of(0) is none
  expect (acorns.grown, acorns.eaten, acorns.sprouted) == (1, 1, 0)
}

test "a beak holds one acorn" {
  var acorns = Acorns()
  acorns.grow(twig)
  acorns.grow(next_twig)
  expect acorns.move(:hanging(twig), :carried(3))
  expect not acorns.move(:hanging(next_twig), :carried(3))
  expect acorns.place_of(1) == Place.hanging(next_twig)
}
