import ./places { route }
import ./settings { Settings }

// With seed 1, the mixer first hesitates for 2, 1 and 1 minutes, and the carriers for 0, 3 and 4.
fn first_turns(settings: Settings) -> List<(Int, Int, Int)> {
  turns = plan(settings.pace, route(settings), 1).turns
  turns[..3].map(turn => (Int(turn.taken), Int(turn.landed), Int(turn.loaded)))
}

test "each batch is begun when the last is mixed, and then goes up the hoist" {
  batches = plan(12, route(Settings {}), 1).batches[..3]
  expect batches.map(batch => batch.begun) == [0, 14, 27]
  expect batches.map(batch => batch.queued) == [17, 30, 43]
}

test "the plank opens at half past eleven, and takes one tray at a time" {
  expect first_turns(Settings { hands: 4 }) == [(90, 102, 114), (102, 117, 129), (117, 133, 145)]
  expect first_turns(Settings { hands: 1 }) == [(90, 112, 124), (112, 137, 149), (137, 163, 175)]
}

test "over an open lane, each tray leaves as soon as it's ready" {
  expect first_turns(Settings { lane: :reopened }) == [(16, 18, 20), (29, 34, 36), (42, 48, 50)]
}

test "with room for 2, a batch is begun on the minute that the second turn before it is taken" {
  batches = plan(12, route(Settings { room: 2 }), 1).batches[..5]
  expect batches.map(batch => batch.begun) == [0, 14, 90, 103, 117]

  // Batch 3 is mixed by 103, a minute after the second turn made room for batch 4.
  expect batches.map(batch => batch.held)[..4] == [0, 0, 63, 0]
}

test "an open lane ignores the limit" (settings: Settings) {
  open = Settings { ..settings, lane: each(:reopened, :rested) }
  expect plan(open.pace, route(open), open.seed)
    == plan(open.pace, route(Settings { ..open, room: none }), open.seed)
}
