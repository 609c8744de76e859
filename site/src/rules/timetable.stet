// When each batch is mixed, and when each turn across the lane is taken.
import ./hesitations { hesitations }
import ./places { Route }
import ./queue { Batch, Turn }
import ./settings { Pace, Seed }

pub const tray_count = 24

// No tray joins the queue, or goes into the oven, later than these minutes.
const last_queued = 660
const last_loaded = 1380

// The mixer begins each batch as soon as the last is done.
pub fn mix(pace: Pace, route: Route, seed: Seed) -> List<Batch> {
  proved require route.is_short()
  claim never panics
  claim every batch in result { batch.queued <= last_queued }
  claim result.size == tray_count and are_mixed_in_turn(result, pace, route)
  claim every i in 0..tray_count {
    hesitations(seed, :mixer, tray_count).get(i) == result[i].hesitation
  }

  var batches = List<Batch>(), begun = 0
  for done, hesitation in hesitations(seed, :mixer, tray_count) {
    invariant batches.size == done and are_mixed_in_turn(batches, pace, route)

    mixed = begun + pace + hesitation.minutes
    queued = mixed + route.approach.minutes
    batches.push(Batch { number: done + 1, begun, mixed, queued, hesitation })
    begun = mixed
  }

  batches
}

spec fn are_mixed_in_turn(batches: [Batch], pace: Pace, route: Route) -> Bool {
  every j in 0..batches.size {
    batch = batches[j]
    batch.number == j + 1
      and batch.mixed == batch.begun + pace + batch.hesitation.minutes
      and batch.queued == batch.mixed + route.approach.minutes
      and every i in 0..j { batches[i].mixed <= batch.begun }
  }
}

// A turn is taken as soon as the crossing is clear and there's some tray to carry.
pub fn plan_turns(batches: [Batch], route: Route, seed: Seed) -> List<Turn> {
  proved require route.is_short() and batches.size == tray_count
  proved require every batch in batches { batch.queued <= last_queued }
  claim never panics
  claim every turn in result { turn.loaded <= last_loaded }
  claim result.size == batches.size and are_taken_in_turn(result, batches, route)
  claim every i in 0..tray_count {
    hesitations(seed, :carriers, tray_count).get(i) == result[i].hesitation
  }

  var turns = List<Turn>(), clear: Int = route.opens
  for done, hesitation in hesitations(seed, :carriers, batches.size) {
    // The slowest turn is one baker's 22 minutes and a look at the moon.
    invariant clear <= last_queued + 28 * done
    invariant clear == if done == 0 { route.opens } else { turns[done - 1].landed }

    taken = max(clear, batches[done].queued)
    landed = taken + route.crossing.minutes + hesitation.minutes
    loaded = landed + route.arrival.minutes
    turns.push(Turn { number: done + 1, taken, landed, loaded, hesitation })
    clear = landed
  }

  turns
}

spec fn are_taken_in_turn(turns: [Turn], batches: [Batch], route: Route) -> Bool {
  turns.size <= batches.size and every j in 0..turns.size {
    turn = turns[j]
    turn.number == j + 1
      and turn.taken
        == max(batches[j].queued, if j == 0 { route.opens } else { turns[j - 1].landed })
      and turn.landed == turn.taken + route.crossing.minutes + turn.hesitation.minutes
      and turn.loaded == turn.landed + route.arrival.minutes
      and every i in 0..j { turns[i].landed <= turn.taken }
  }
}
