fn waits(
  arrivals: [Int],
  departures: [Int],
  order: Order,
  ready_after: Int = 0,
) -> List<(Int, Int)> {
  batches = List.filled_by(arrivals.size, i => Batch {
    number: i + 1,
    begun: 0,
    mixed: 0,
    queued: arrivals[i],
    hesitation: :steady,
  })

  turns = departures.map(taken => Turn {
    number: 0,
    taken,
    landed: taken,
    loaded: taken,
    hesitation: :steady,
  })

  serve(batches, turns, order, ready_after).map(tray => (tray.batch.number, tray.wait()))
}

test "either order shares out the same 57 minutes" {
  (arrivals, departures) = ([0, 10, 20, 40], [15, 27, 35, 50])
  expect waits(arrivals, departures, :oldest_first) == [(1, 15), (2, 17), (3, 15), (4, 10)]
  expect waits(arrivals, departures, :newest_first) == [(2, 5), (3, 7), (1, 35), (4, 10)]
}

test "a tray that comes on the very minute is the newest" {
  expect waits([0, 10], [10, 20], :newest_first) == [(2, 0), (1, 20)]
}

test "ready first takes the newest tray that's ready, even if it's ready on the very minute" {
  (arrivals, departures) = ([0, 10, 20], [30, 40, 50])
  expect waits(arrivals, departures, :ready_first, ready_after: 20) == [(2, 20), (3, 20), (1, 50)]
  expect waits(arrivals, departures, :ready_first, ready_after: 21) == [(1, 30), (2, 30), (3, 30)]
}

test "if no tray is ready, it takes the oldest" {
  expect waits([0, 10, 20], [20, 25, 60], :ready_first, ready_after: 30)
    == [(1, 20), (2, 15), (3, 40)]
}

expect waits([], [], each(:oldest_first, :newest_first, :ready_first)) == []
