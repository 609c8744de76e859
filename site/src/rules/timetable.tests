import ./places { route }
import ./settings { Settings }

// With seed 1, the mixer first hesitates for 2, 1 and 1 minutes, and the carriers for 0, 3 and 4.
fn first_turns(settings: Settings) -> List<(Int, Int, Int)> {
  way = route(settings)
  turns = plan_turns(mix(settings.pace, way, 1), way, 1)
  turns[..3].map(turn => (Int(turn.taken), Int(turn.landed), Int(turn.loaded)))
}

test "each batch is begun when the last is mixed, and then goes up the hoist" {
  batches = mix(12, route(Settings {}), 1)[..3]
  expect batches.map(batch => batch.begun) == [0, 14, 27]
  expect batches.map(batch => batch.queued) == [17, 30, 43]
}

test "the plank opens at half past eleven, and takes one tray at a time" {
  expect first_turns(Settings { hands: 4 }) == [(90, 102, 114), (102, 117, 129), (117, 133, 145)]
  expect first_turns(Settings { hands: 1 }) == [(90, 112, 124), (112, 137, 149), (137, 163, 175)]
}

test "over an open lane, each tray leaves as soon as it's ready" {
  expect first_turns(Settings { lane: :reopened }) == [(16, 18, 20), (29, 34, 36), (42, 48, 50)]
}
