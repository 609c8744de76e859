// What a limit on the room by the window does. Each rule is stated of the places where the trays
// are, and is proved by counting the batches that have come and the turns that have gone.
import ./counting {
  count_at_least, count_at_most, counts_add, none_falls_short, reordering_keeps_counts,
}
import ./journey { Journey }
import ./night { Night, timetable_for }
import ./places { Place }
import ./queue { Batch, Minute }
import ./settings { Room, Settings }
import ./timetable { Timetable, are_held_for_room, tray_count }

spec fn trays_in(night: Night, place: Place, minute: Int) -> Int {
  night.journeys.count(journey => is_in(journey, place, minute))
}

spec fn is_in(journey: Journey, place: Place, minute: Int) -> Bool {
  any stay in journey.stays { stay.place == place and stay.from <= minute < stay.until }
}

spec fn room_taken(night: Night, minute: Int) -> Int {
  trays_in(night, :hoist, minute) + trays_in(night, :window, minute)
}

pub proof fn the_limit_is_never_passed(night: Night, minute: Minute) {
  claim if night.settings.room is some(room) { room_taken(night, minute) <= room }

  room_taken_is_what_came_less_what_went(night, minute)
  if night.settings.room_in_use() is some(room) {
    turns_keep_up_with_batches(timetable_for(night.settings), room, minute, tray_count)
  }
}

pub proof fn the_mixer_never_holds_off_while_there_is_room(night: Night, minute: Minute) {
  require night.is_holding_off(minute)
  claim night.settings.lane == :dug_up
  claim night.settings.room is some(room) and room_taken(night, minute) == room

  timetable = timetable_for(night.settings)
  room_taken_is_what_came_less_what_went(night, minute)
  the_limit_is_never_passed(night, minute)
  prove any batch in timetable.batches { batch.is_held_at(minute) }
  if night.settings.room_in_use() is some(room) {
    prove every j in 0..tray_count {
      if timetable.batches[j].is_held_at(minute) { outstanding(timetable, minute) >= room }
    } by {
      a_hold_lasts_until_there_is_room(timetable, room, minute, j)
    }
  }
}

pub proof fn a_batch_is_begun_only_when_there_is_room(night: Night, journey: Journey) {
  require night.journeys.has(journey)

  spec minute = journey.tray.batch.begun
  claim if night.settings.room is some(room) { room_taken(night, minute) < room }

  timetable = timetable_for(night.settings)
  room_taken_is_what_came_less_what_went(night, minute)
  prove timetable.batches.has(journey.tray.batch)
  if night.settings.room_in_use() is some(room) {
    a_hold_lasts_until_there_is_room(timetable, room, minute, journey.number() - 1)
  }
}

// So with no limit in use, each batch is begun as soon as the last is mixed.
pub proof fn the_mixer_stands_idle_only_to_hold_off(night: Night, minute: Minute) {
  claim night.is_holding_off(minute)
    == (trays_in(night, :stack, minute) > 0 and trays_in(night, :mixer, minute) == 0)

  timetable = timetable_for(night.settings)
  batches = night.journeys.map(journey => journey.tray.batch)
  prove every journey in night.journeys {
    is_in(journey, :stack, minute) == (minute < journey.tray.batch.begun)
      and is_in(journey, :mixer, minute)
        == (journey.tray.batch.begun <= minute < journey.tray.batch.mixed)
  } by {
    places_follow_the_timetable(night, journey, minute)
  }

  prove (trays_in(night, :mixer, minute) > 0)
    == batches.any(batch => batch.begun <= minute < batch.mixed)
  holds_fill_the_gaps(timetable, night.settings.room_in_use(), minute, batches)
}

pub proof fn the_queue_is_the_trays_by_the_window(night: Night, minute: Minute) {
  claim night.queue_at(minute) == trays_in(night, :window, minute)

  prove every journey in night.journeys {
    is_in(journey, :window, minute)
      == (journey.tray.batch.queued <= minute < journey.tray.turn.taken)
  } by {
    places_follow_the_timetable(night, journey, minute)
  }
}

pub proof fn the_order_never_changes_the_queue(first: Night, second: Night, minute: Minute) {
  require second.settings == Settings { ..first.settings, order: second.settings.order }
  claim first.queue_at(minute) == second.queue_at(minute)

  // The two nights have the same timetable, and that alone gives each queue's length.
  the_queue_is_what_came_less_what_went(first, minute)
  the_queue_is_what_came_less_what_went(second, minute)
}

pub proof fn the_queues_lengths_add_up_to_the_total_wait(night: Night) {
  claim night.queue_lengths().sum() == night.total_wait()

  prove every journey in night.journeys {
    journey.tray.batch.queued <= journey.tray.turn.taken <= night.length()
  }

  waits_add_up_by_the_minute(night.journeys, night.length())
  prove night.queue_lengths() == range_list(0, night.length()).map(minute => night.queue_at(minute))
  prove waited_before(night.journeys, night.length()) == night.total_wait()
}

// With room for one, no batch comes before the last has gone, so each takes its own turn.
pub proof fn one_tray_leaves_no_order_to_choose(first: Night, second: Night) {
  require second.settings == Settings { ..first.settings, order: second.settings.order }
  require first.settings.room_in_use() == 1
  claim first.journeys == second.journeys

  each_batch_takes_its_own_turn(first)
  each_batch_takes_its_own_turn(second)
  prove every i in 0..tray_count { first.journeys[i] == second.journeys[i] } by {
    a_tray_settles_its_journey(first, second, i)
  }
}

proof fn a_tray_settles_its_journey(first: Night, second: Night, i: Int) {
  require second.settings == Settings { ..first.settings, order: second.settings.order }
  require 0 <= i < tray_count and first.journeys[i].tray == second.journeys[i].tray
  claim first.journeys[i] == second.journeys[i]

  prove every k in 0..8 {
    first.journeys[i].stays[k].place == second.journeys[i].stays[k].place
  }

  prove first.journeys[i].stays == second.journeys[i].stays
}

proof fn each_batch_takes_its_own_turn(night: Night) {
  require night.settings.room_in_use() == 1

  spec timetable = timetable_for(night.settings)
  claim every i in 0..tray_count { night.journeys[i].tray.batch == timetable.batches[i] }

  numbers = night.journeys.map(journey => journey.number())
  prove every i in 0..tray_count { timetable.batches.has(night.journeys[i].tray.batch) }
  prove every i in 0..tray_count {
    night.journeys[i].tray.batch == timetable.batches[numbers[i] - 1]
  }

  prove every i in 0..tray_count {
    timetable.batches[numbers[i] - 1].queued <= timetable.turns[i].taken
  }

  prove every k in 0..tray_count {
    every i in 0..k { timetable.turns[i].taken < timetable.batches[k].queued }
  }

  none_falls_short(numbers, range_list(1, tray_count + 1))
}

proof fn places_follow_the_timetable(night: Night, journey: Journey, minute: Int) {
  require night.journeys.has(journey)

  spec batch = journey.tray.batch
  spec is_dug_up = night.settings.lane == :dug_up
  claim batch.mixed <= batch.queued <= journey.tray.turn.taken
  claim is_in(journey, :stack, minute) == (0 <= minute < batch.begun)
  claim is_in(journey, :mixer, minute) == (batch.begun <= minute < batch.mixed)
  claim is_in(journey, :hoist, minute) == (is_dug_up and batch.mixed <= minute < batch.queued)
  claim is_in(journey, :window, minute) == (batch.queued <= minute < journey.tray.turn.taken)

  stays = journey.stays
  prove stays == [stays[0], stays[1], stays[2], stays[3], stays[4], stays[5], stays[6], stays[7]]
}

// The batches that are mixed by this minute, less the turns that are taken.
spec fn outstanding(timetable: Timetable, minute: Int) -> Int {
  timetable.batches.count(batch => batch.mixed <= minute)
    - timetable.turns.count(turn => turn.taken <= minute)
}

proof fn room_taken_is_what_came_less_what_went(night: Night, minute: Minute) {
  spec timetable = timetable_for(night.settings)
  claim room_taken(night, minute)
    == if night.settings.lane == :dug_up { outstanding(timetable, minute) } else { 0 }

  prove every journey in night.journeys {
    Int(is_in(journey, :hoist, minute)) == Int(
      night.settings.lane == :dug_up
        and journey.tray.batch.mixed <= minute < journey.tray.batch.queued
    ) and journey.tray.batch.mixed <= journey.tray.batch.queued
  }

  the_queue_is_the_trays_by_the_window(night, minute)
  the_queue_is_what_came_less_what_went(night, minute)
  if night.settings.lane == :dug_up {
    counts_add(
      night.journeys,
      journey => is_in(journey, :hoist, minute),
      journey => journey.tray.batch.queued <= minute,
      journey => journey.tray.batch.mixed <= minute,
    )
    prove night.journeys.count(journey => journey.tray.batch.mixed <= minute)
      == night.journeys.map(journey => journey.tray.batch).count(batch => batch.mixed <= minute)
    batches = night.journeys.map(journey => journey.tray.batch)
    reordering_keeps_counts(batches, timetable.batches, batch => batch.queued <= minute)
  }
}

proof fn the_queue_is_what_came_less_what_went(night: Night, minute: Minute) {
  spec timetable = timetable_for(night.settings)
  claim night.queue_at(minute)
    == timetable.batches.count(batch => batch.queued <= minute)
      - timetable.turns.count(turn => turn.taken <= minute)

  counts_add(
    night.journeys,
    journey => journey.tray.batch.queued <= minute < journey.tray.turn.taken,
    journey => journey.tray.turn.taken <= minute,
    journey => journey.tray.batch.queued <= minute,
  )
  prove night.journeys.count(journey => journey.tray.turn.taken <= minute)
    == night.journeys.map(journey => journey.tray.turn).count(turn => turn.taken <= minute)
  reordering_keeps_counts(
    night.journeys.map(journey => journey.tray.batch),
    timetable.batches,
    batch => batch.queued <= minute,
  )
}

spec fn is_in_order(timetable: Timetable) -> Bool {
  Timetable { batches, turns } = timetable
  batches.size == turns.size and every j in 0..batches.size {
    batches[j].begun < batches[j].mixed and every i in 0..j {
      batches[i].mixed <= batches[j].begun and turns[i].taken <= turns[j].taken
    }
  }
}

// No batch after the first `mixed` is ready by this minute.
proof fn turns_keep_up_with_batches(timetable: Timetable, room: Room, minute: Int, mixed: Int) {
  require is_in_order(timetable) and are_held_for_room(timetable.batches, timetable.turns, room)
  require 0 <= mixed <= timetable.batches.size
  require every i in mixed..timetable.batches.size { timetable.batches[i].mixed > minute }
  decreases mixed
  claim outstanding(timetable, minute) <= room

  count_at_most(timetable.batches, batch => batch.mixed <= minute, mixed)
  if mixed > room {
    if timetable.batches[mixed - 1].mixed > minute {
      turns_keep_up_with_batches(timetable, room, minute, mixed - 1)
    } else {
      count_at_least(timetable.turns, turn => turn.taken <= minute, mixed - room)
    }
  }
}

proof fn a_hold_lasts_until_there_is_room(timetable: Timetable, room: Room, minute: Int, j: Int) {
  require is_in_order(timetable) and are_held_for_room(timetable.batches, timetable.turns, room)
  require 0 <= j < timetable.batches.size

  spec batch = timetable.batches[j]
  claim if batch.is_held_at(minute) { outstanding(timetable, minute) >= room }
  claim if batch.begun == minute { outstanding(timetable, minute) < room }

  if batch.is_held_at(minute) {
    count_at_least(timetable.batches, one => one.mixed <= minute, j)
    count_at_most(timetable.turns, turn => turn.taken <= minute, j - room)
  } else if batch.begun == minute {
    count_at_most(timetable.batches, one => one.mixed <= minute, j)
    if j >= room {
      count_at_least(timetable.turns, turn => turn.taken <= minute, j - room + 1)
    }
  }
}

proof fn holds_fill_the_gaps(timetable: Timetable, room: Room?, minute: Int, batches: [Batch]) {
  require is_in_order(timetable) and are_held_for_room(timetable.batches, timetable.turns, room)
  require minute >= 0 and is_permutation(batches, timetable.batches)
  claim batches.any(batch => batch.is_held_at(minute))
    == (batches.any(batch => minute < batch.begun)
      and not batches.any(batch => batch.begun <= minute < batch.mixed))

  planned = timetable.batches
  if planned.find_where(batch => minute < batch.mixed) is some(j) {
    prove planned[j].begun - planned[j].held <= minute
    prove every k in j + 1..planned.size { minute < planned[k - 1].mixed }
    prove every k in 0..planned.size {
      k == j or not (planned[k].begun - planned[k].held <= minute < planned[k].mixed)
    }

    prove batches.has(planned[j])
  }

  prove every batch in batches { planned.has(batch) }
}

// The minutes that trays have spent in the queue before this one.
spec fn waited_before(journeys: [Journey], minute: Int) -> Int {
  journeys.sum(
    journey => min(Int(journey.tray.turn.taken), minute)
      - min(Int(journey.tray.batch.queued), minute)
  )
}

spec fn queueing(journeys: [Journey], minute: Int) -> Int {
  journeys.count(journey => journey.tray.batch.queued <= minute < journey.tray.turn.taken)
}

proof fn waits_add_up_by_the_minute(journeys: [Journey], end: Int) {
  require end >= 0
  require every journey in journeys { journey.tray.batch.queued <= journey.tray.turn.taken }
  decreases end
  claim range_list(0, end).sum(minute => queueing(journeys, minute)) == waited_before(journeys, end)

  if end > 0 { waits_add_up_by_the_minute(journeys, end - 1) }
}
