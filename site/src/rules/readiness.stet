// What ready first does. The bakers go by how long a tray has waited, but each rule here is stated
// of how far its own dough has risen.
import ./dough { Celsius, Spell }
import ./journey { Journey }
import ./night { Night, timetable_for }
import ./places { route }
import ./queue { Minute }
import ./settings { Settings }

// The stay's last minute counts, since that's the minute of the turn that takes the tray.
spec fn is_by_the_window(journey: Journey, minute: Minute) -> Bool {
  any stay in journey.stays { stay.place == :window and stay.from <= minute <= stay.until }
}

spec fn is_ready(journey: Journey, minute: Minute) -> Bool {
  is_by_the_window(journey, minute) and journey.dough_at(minute).rise() >= 50
}

pub proof fn no_turn_passes_over_a_ready_tray(night: Night, turn: Int, later: Int) {
  require night.settings.order == :ready_first and 0 <= turn < later < night.journeys.size

  spec taken = night.journeys[turn]
  spec left = night.journeys[later]
  spec minute = taken.tray.turn.taken
  claim if is_ready(left, minute) {
    is_ready(taken, minute) and taken.tray.batch.queued > left.tray.batch.queued
  }

  the_wait_tells_the_rise(night, taken, minute)
  the_wait_tells_the_rise(night, left, minute)
  if night.settings.lane == :dug_up { turns_go_by_the_wait(night, turn, later) }
}

pub proof fn with_none_ready_a_turn_takes_the_oldest(night: Night, turn: Int, later: Int) {
  require night.settings.order == :ready_first and 0 <= turn < later < night.journeys.size

  spec taken = night.journeys[turn]
  claim is_ready(taken, taken.tray.turn.taken)
    or taken.tray.batch.queued < night.journeys[later].tray.batch.queued

  the_wait_tells_the_rise(night, taken, taken.tray.turn.taken)
  if night.settings.lane == :dug_up {
    turns_go_by_the_wait(night, turn, later)
  } else {
    (first, second) = (taken.tray, night.journeys[later].tray)
    prove first.wait() == 0 and second.wait() == 0 and first.turn.taken < second.turn.taken
  }
}

// So the minute that's ticked is the first, and the tray is then ready until it's taken.
pub proof fn a_tray_is_ready_from_its_tick(night: Night, journey: Journey, minute: Minute) {
  require night.journeys.has(journey)
  claim is_ready(journey, minute)
    == (night.ready_at(journey) is some(tick) and tick <= minute <= journey.tray.turn.taken)
  claim if night.ready_at(journey) is some(tick) { tick <= journey.tray.turn.taken }

  the_wait_tells_the_rise(night, journey, minute)
}

// Plate II's number is that of the trays that left the window before they were ready.
pub proof fn unready_turns_count_the_unready_trays(night: Night) {
  spec goes_by_the_dough = night.settings.order == :ready_first and night.settings.lane == :dug_up
  spec unready = night.journeys.count(journey => not is_ready(journey, journey.tray.turn.taken))
  claim night.unready_turns() == if goes_by_the_dough { unready } else { 0 }

  prove every journey in night.journeys {
    (night.ready_at(journey) is none) == not is_ready(journey, journey.tray.turn.taken)
  } by {
    a_tray_is_ready_from_its_tick(night, journey, journey.tray.turn.taken)
  }
}

// So it's true, as Plate II says, that no tray at all was ready at those turns.
pub proof fn an_unready_tray_goes_only_when_none_is_ready(night: Night, turn: Int, other: Int) {
  require night.settings.order == :ready_first
  require 0 <= turn < night.journeys.size and 0 <= other < night.journeys.size

  spec minute = night.journeys[turn].tray.turn.taken
  claim is_ready(night.journeys[turn], minute) or not is_ready(night.journeys[other], minute)

  if other > turn { no_turn_passes_over_a_ready_tray(night, turn, other) }
  if other < turn {
    the_wait_tells_the_rise(night, night.journeys[other], minute)
  }
}

// Going by the dough never keeps the bakers up.
pub proof fn the_order_never_delays_the_last_loaf(first: Night, second: Night) {
  require second.settings == Settings { ..first.settings, order: second.settings.order }
  claim first.last_baked() == second.last_baked()
}

proof fn turns_go_by_the_wait(night: Night, turn: Int, later: Int) {
  require night.settings.order == :ready_first and night.settings.lane == :dug_up
  require 0 <= turn < later < night.journeys.size

  spec taken = night.journeys[turn].tray
  spec left = night.journeys[later].tray.batch
  spec ready_after = route(night.settings).ready_after(night.settings.night_air())
  claim taken.batch.queued != left.queued
  claim if taken.batch.queued > left.queued { taken.wait() >= ready_after }
  claim if taken.batch.queued < left.queued { taken.turn.taken - left.queued < ready_after }

  prove taken.batch.number != left.number
  trays_come_in_the_order_of_their_numbers(night, night.journeys[turn], night.journeys[later])
  trays_come_in_the_order_of_their_numbers(night, night.journeys[later], night.journeys[turn])
}

proof fn trays_come_in_the_order_of_their_numbers(night: Night, one: Journey, other: Journey) {
  require night.journeys.has(one) and night.journeys.has(other) and night.settings.lane == :dug_up
  claim if one.number() < other.number() { one.tray.batch.queued < other.tray.batch.queued }

  the_hoist_takes_three_minutes(night, one)
  the_hoist_takes_three_minutes(night, other)
}

proof fn the_wait_tells_the_rise(night: Night, journey: Journey, minute: Minute) {
  require night.journeys.has(journey)

  spec ready_after = route(night.settings).ready_after(night.settings.night_air())
  claim is_ready(journey, minute)
    == (night.settings.lane == :dug_up
      and journey.tray.batch.queued + ready_after <= minute <= journey.tray.turn.taken)

  (stays, queued) = (journey.stays, journey.tray.batch.queued)
  prove stays == [stays[0], stays[1], stays[2], stays[3], stays[4], stays[5], stays[6], stays[7]]
  prove is_by_the_window(journey, minute)
    == (night.settings.lane == :dug_up and queued <= minute <= journey.tray.turn.taken)
  if is_by_the_window(journey, minute) {
    the_hoist_takes_three_minutes(night, journey)
    warmth = (22 + night.settings.night_air()) / 2
    dough_by_the_window(journey, minute, warmth)
    the_least_wait_that_makes_dough_ready(night.settings, minute - queued)
  }
}

proof fn the_hoist_takes_three_minutes(night: Night, journey: Journey) {
  require night.journeys.has(journey) and night.settings.lane == :dug_up
  claim journey.tray.batch.queued == journey.tray.batch.mixed + 3

  prove timetable_for(night.settings).batches.has(journey.tray.batch)
}

proof fn dough_by_the_window(journey: Journey, minute: Minute, warmth: Celsius) {
  spec stays = journey.stays
  spec queued = journey.tray.batch.queued

  require queued == journey.tray.batch.mixed + 3 and queued <= minute <= journey.tray.turn.taken
  require stays[0].warmth is none and stays[1].warmth is none
  require stays[2].warmth == 22 and stays[3].warmth == warmth

  claim journey.dough_at(minute).gas == 2700 + Spell { minutes: minute - queued, warmth }.gas()

  prove stays == [stays[0], stays[1], stays[2], stays[3], stays[4], stays[5], stays[6], stays[7]]
  prove stays[0].gas_by(minute) == 0 and stays[1].gas_by(minute) == 0
  prove stays[2].gas_by(minute) == 2700
  prove stays[3].gas_by(minute) == Spell { minutes: minute - queued, warmth }.gas()
  prove every i in 4..8 { stays[i].gas_by(minute) == 0 }
}

proof fn the_least_wait_that_makes_dough_ready(settings: Settings, minutes: Minute) {
  require settings.lane == :dug_up

  spec spell = Spell { minutes, warmth: (22 + settings.night_air()) / 2 }
  claim (2700 + spell.gas() >= 32_000)
    == (minutes >= route(settings).ready_after(settings.night_air()))
}
