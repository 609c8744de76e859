import ./rules/night { Night }

test "every species is found in its habitat, with every seed" {
  set_time_limit(120s)
  species = each(0..Species.all.size)
  for seed in 1..=999 {
    night = Night(habitat(Species.all[species], seed))
    expect night.sightings(Species.all[species]).size > 0
  }
}
