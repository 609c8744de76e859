test "a seed repeats its hesitations" (seed: Seed, crew: Crew) {
  first = hesitations(seed, crew, 24)
  expect hesitations(seed, crew, 24) == first
}

test "no two seeds or crews hesitate alike" {
  var seen = Set<List<Hesitation>>()
  for seed in 1..=999 {
    for crew in Crew.all { seen.add(hesitations(seed, crew, 24)) }
  }

  expect seen.size == 2 * 999
}
