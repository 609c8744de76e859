// When each batch is mixed, and when each turn across the lane is taken. A turn waits for a batch,
// and under a limit a batch waits for a turn, so the two are planned together.
import ./hesitations { hesitations }
import ./places { Route }
import ./queue { Batch, Turn }
import ./settings { Pace, Room, Seed }

pub const tray_count = 24

// No tray goes into the oven later than this minute.
const last_loaded = 1380

pub data Timetable { batches: List<Batch>, turns: List<Turn> }

// A batch is begun as soon as the last is done and there's room for it. A turn is taken as soon as
// the crossing is clear and there's some tray to carry.
pub fn plan(pace: Pace, route: Route, seed: Seed) -> Timetable {
  proved require route.is_short()
  claim never panics
  claim result.batches.size == tray_count and result.turns.size == tray_count
  claim every turn in result.turns { turn.loaded <= last_loaded }
  claim are_mixed_in_turn(result.batches, pace, route)
  claim are_taken_in_turn(result.turns, result.batches, route)
  claim are_held_for_room(result.batches, result.turns, route.room)
  claim every i in 0..tray_count {
    hesitations(seed, :mixer, tray_count).get(i) == result.batches[i].hesitation
      and hesitations(seed, :carriers, tray_count).get(i) == result.turns[i].hesitation
  }

  at_mixer = hesitations(seed, :mixer, tray_count)
  at_crossing = hesitations(seed, :carriers, tray_count)
  var batches = List<Batch>(), turns = List<Turn>(), free = 0, clear: Int = route.opens
  for done in 0..tray_count {
    invariant batches.size == done and are_mixed_in_turn(batches, pace, route)
    invariant turns.size == done and are_taken_in_turn(turns, batches, route)
    invariant free == if done == 0 { 0 } else { batches[done - 1].mixed }
    invariant clear == if done == 0 { route.opens } else { turns[done - 1].landed }

    // A batch only ever waits for a turn that's already planned.
    invariant are_held_for_room(batches, turns, route.room)

    // The slowest turn is one baker's 22 minutes and a look at the moon, and the slowest batch
    // is 24.
    invariant clear <= 90 + 28 * done and every turn in turns { turn.taken <= 62 + 28 * done }
    invariant free <= if route.room is none { 24 * done } else { 58 + 28 * done }

    number = done + 1
    begun = max(free, room_made(turns, route.room))
    mixed = begun + pace + at_mixer[done].minutes
    queued = mixed + route.approach.minutes
    batches.push(Batch {
      number,
      held: begun - free,
      begun,
      mixed,
      queued,
      hesitation: at_mixer[done],
    })

    free = mixed

    taken = max(clear, queued)
    landed = taken + route.crossing.minutes + at_crossing[done].minutes
    loaded = landed + route.arrival.minutes
    turns.push(Turn { number, taken, landed, loaded, hesitation: at_crossing[done] })
    clear = landed
  }

  Timetable { batches, turns }
}

// The minute from which there's room for another batch, given a turn for each batch so far. Any
// turn makes room for one, whichever tray it takes.
fn room_made(turns: [Turn], room: Room?) -> Int {
  if room is some(trays) and turns.size >= trays { turns[turns.size - trays].taken } else { 0 }
}

spec fn are_mixed_in_turn(batches: [Batch], pace: Pace, route: Route) -> Bool {
  every j in 0..batches.size {
    batch = batches[j]
    batch.number == j + 1
      and batch.mixed == batch.begun + pace + batch.hesitation.minutes
      and batch.queued == batch.mixed + route.approach.minutes
      and every i in 0..j { batches[i].mixed <= batch.begun }
  }
}

// A hold begins when the mixer is free, and ends with the turn that makes room.
pub spec fn are_held_for_room(batches: [Batch], turns: [Turn], room: Room?) -> Bool {
  batches.size == turns.size and every j in 0..batches.size {
    free = if j == 0 { 0 } else { batches[j - 1].mixed }
    batches[j].begun == free + batches[j].held
      and batches[j].begun
        == if room is some(trays) and j >= trays { max(free, turns[j - trays].taken) } else { free }
  }
}

spec fn are_taken_in_turn(turns: [Turn], batches: [Batch], route: Route) -> Bool {
  turns.size <= batches.size and every j in 0..turns.size {
    turn = turns[j]
    turn.number == j + 1
      and turn.taken
        == max(batches[j].queued, if j == 0 { route.opens } else { turns[j - 1].landed })
      and turn.landed == turn.taken + route.crossing.minutes + turn.hesitation.minutes
      and turn.loaded == turn.landed + route.arrival.minutes
      and every i in 0..j { turns[i].landed <= turn.taken }
  }
}
