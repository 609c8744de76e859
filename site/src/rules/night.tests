import ./hesitations { hesitations }

// Plays a night over the plank one minute at a time, with no timetable, and returns the wait and
// the gas of each tray.
fn play_out(settings: Settings) -> List<(Int, Int)> {
  mixer = hesitations(settings.seed, :mixer, 24)
  carriers = hesitations(settings.seed, :carriers, 24)
  air = 18 - settings.chill
  var trays = List.filled(24, (0, 3 * 30 * 30 + 12 * 40 * 40))
  var window = List<Int>(), mixed = 0, crossed = 0, last_arrival = 3, carried = 0, left_to_go = 0
  for minute in 0..1440 {
    if mixed < 24 and minute == last_arrival + settings.pace + mixer[mixed].minutes {
      window.push(mixed)
      mixed += 1
      last_arrival = minute
    }

    if minute >= 90 and left_to_go == 0 and not window.is_empty() {
      carried = window.remove(if settings.order == :oldest_first { 0 } else { window.size - 1 })
      left_to_go = [22, 18, 15, 12, 10, 8][settings.hands - 1] + carriers[crossed].minutes
      crossed += 1
    }

    if left_to_go > 0 {
      trays[carried].1 += (air + 8).pow(2)
      left_to_go -= 1
    }

    for waiting in window {
      trays[waiting].0 += 1
      trays[waiting].1 += ((22 + air) / 2 + 8).pow(2)
    }
  }

  trays
}

test "a night agrees with one that's played out minute by minute" (drawn: Settings) {
  settings = Settings { ..drawn, lane: :dug_up }
  expect Night(settings).as_mixed().map(journey => (journey.tray.wait(), journey.loaf.gas))
    == play_out(settings)
}

test "the same settings give the same night" (settings: Settings) {
  first = Night(settings)
  expect Night(settings) == first
}
