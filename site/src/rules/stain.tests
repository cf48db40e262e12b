test "each sign grows at most tries, so that growing a mark soon ends" {
  sign = Sign.all[each(0..7)]
  var rng = random.new(1), grown = 0
  for _ in 0..20 {
    if recognize(growth.propose(sign, edit rng)) == sign { grown += 1 }
  }

  expect grown >= 12
}

test "a stain has the signs that were asked for, each in its own spot" {
  var rng = random.new(each(0..10))
  signs = rng.sample(Sign.all, each(1, 3, 5))
  stain = grow(signs, edit rng)
  for sign in Sign.all { expect stain.has(sign) == signs.has(sign) }

  expect Set.of(stain.marks.map(mark => mark.spot)).size == signs.size
}

test "no two marks can touch" {
  for one in Spot.all {
    for other in Spot.all {
      expect one == other or one.center().distance_to(other.center()) > 2.0 * mark_radius
    }
  }
}
