import ./sign { Sign }

test "each round of the deal has every villager once" (seed: u32) {
  var rng = random.new(seed)
  dealt = deal(edit rng)
  expect Set.of(dealt.map(trouble => copy trouble.plea)).size == 21
  for round in dealt.chunks(7) {
    expect Set.of(round.map(trouble => trouble.villager)).size == 7
  }
}

test "every trouble can end well, and can end badly" {
  for trouble in all {
    lucks = [trouble.bold.luck, trouble.wary.luck, trouble.generous.luck, trouble.patient.luck]
    expect lucks.has(:well) and lucks.has(:badly)
  }
}

test "no plea names a sign, since the stain might not have it" {
  for trouble in all {
    words = trouble.plea.lower_ascii().words().list()
    for sign in Sign.all { expect not words.any(word => word.starts_with(sign.name)) }
  }
}
