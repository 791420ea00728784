test "closing in finds the top of a single hill, in a few tries" (seed: Int) {
  var rng = random.new(seed)
  count = rng.between(1, 1_000)
  top = rng.below(count)
  sample = Sample(count, 4, edit rng)
  var least_gap = count, tries = 0
  found = sample.close_in(sample.first, place => {
    expect 0 <= place < count
    tries += 1
    gap = (place - top).abs()
    is_best = gap < least_gap
    if is_best { least_gap = gap }
    is_best
  })

  expect found == top and tries <= 4 + 2 * 8
}

test "closing in stays at its start if nothing is better" {
  var rng = random.new(1)
  expect Sample(100, 8, edit rng).close_in(37, _ => false) == 37
}
