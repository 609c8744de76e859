fn waits(arrivals: [Int], departures: [Int], order: Order) -> List<(Int, Int)> {
  batches = List.filled_by(arrivals.size, i => Batch {
    number: i + 1,
    begun: 0,
    mixed: 0,
    queued: arrivals[i],
    hesitation: :steady,
  })

  turns = departures.map(taken => Turn {
    number: 0,
    taken,
    landed: taken,
    loaded: taken,
    hesitation: :steady,
  })

  serve(batches, turns, order).map(tray => (tray.batch.number, tray.wait()))
}

test "either order shares out the same 57 minutes" {
  (arrivals, departures) = ([0, 10, 20, 40], [15, 27, 35, 50])
  expect waits(arrivals, departures, :oldest_first) == [(1, 15), (2, 17), (3, 15), (4, 10)]
  expect waits(arrivals, departures, :newest_first) == [(2, 5), (3, 7), (1, 35), (4, 10)]
}

test "a tray that comes on the very minute is the newest" {
  expect waits([0, 10], [10, 20], :newest_first) == [(2, 0), (1, 20)]
}

expect waits([], [], each(:oldest_first, :newest_first)) == []
