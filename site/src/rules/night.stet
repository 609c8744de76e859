// A whole night, worked out from its settings. Every plate is drawn from one of these.
import ./dough { Spell, longer_or_warmer_never_rises_less }
import ./hesitations { hesitations }
import ./journey { Journey, Stay, day_end }
import ./places { Place, Route, route }
import ./queue { Minute, Tray, serve }
import ./settings { Lane, Order, Pace, Seed, Settings }
import ./species { Family, Species, identify }
import ./timetable { Timetable, plan, tray_count }

// The journeys are in the order that their trays cross.
pub type Night { pub readonly settings: Settings, pub readonly journeys: List<Journey> }
  // No tray is lost, and none is counted twice.
  claim is_permutation(@journeys.map(journey => journey.number()), range_list(1, tray_count + 1))
  // The turns are numbered in the order that they're taken.
  claim every i in 0..@journeys.size { @journeys[i].tray.turn.number == i + 1 }
  // The plank never has two trays on it.
  claim every j in 0..@journeys.size {
    every i in 0..j {
      @journeys[i].tray.turn.landed <= @journeys[j].tray.turn.taken
    }
  }
  // The trays are mixed one at a time, in the order of their numbers.
  claim every one in @journeys {
    every other in @journeys {
      if one.number() < other.number() { one.tray.batch.mixed <= other.tray.batch.begun }
    }
  }
  // The trays cross in the order that was chosen.
  claim every j in 0..@journeys.size {
    every i in 0..j {
      may_cross_before(@journeys[i].tray, @journeys[j].tray, @settings)
    }
  }
  // The seed alone says how the mixer hesitates over each batch, and the carriers over each turn.
  claim every journey in @journeys {
    hesitations(@settings.seed, :mixer, tray_count).get(journey.number() - 1)
      == journey.tray.batch.hesitation
  }
  claim every i in 0..@journeys.size {
    hesitations(@settings.seed, :carriers, tray_count).get(i) == @journeys[i].tray.turn.hesitation
  }
  // Every tray goes the way of tonight's lane, and meets tonight's warmth in each place.
  claim every journey in @journeys { belongs_to_night(journey, @settings) }
  // The batches and the turns are the timetable's, which the order has no part in.
  claim keeps_to(@journeys, timetable_for(@settings))
  // Nothing queues on an open lane.
  claim if @settings.lane != :dug_up {
    every journey in @journeys { journey.tray.wait() == 0 }
  }

pub spec fn timetable_for(settings: Settings) -> Timetable {
  plan(settings.pace, route(settings), settings.seed)
}

spec fn keeps_to(journeys: [Journey], timetable: Timetable) -> Bool {
  is_permutation(journeys.map(journey => journey.tray.batch), timetable.batches)
    and journeys.map(journey => journey.tray.turn) == timetable.turns
}

spec fn belongs_to_night(journey: Journey, settings: Settings) -> Bool {
  journey.stays.map(stay => stay.place) == places_along(settings.lane)
    and every stay in journey.stays { has_its_places_warmth(stay, 18 - settings.chill) }
}

spec fn places_along(lane: Lane) -> [Place] {
  match lane {
    :dug_up => [:stack, :mixer, :hoist, :window, :plank, :flue, :oven, :shelf]
    :reopened => [:stack, :mixer, :passage, :doorstep, :lane, :hearth, :oven, :shelf]
    :rested => [:stack, :mixer, :rack, :doorstep, :lane, :hearth, :oven, :shelf]
  }
}

// This doesn't call Place.warmth, so that a slip there can't pass for the truth.
spec fn has_its_places_warmth(stay: Stay, air: Int) -> Bool {
  warmth = stay.warmth else return stay.place is :stack | :mixer | :oven | :shelf
  match stay.place {
    :hoist | :rack | :passage => warmth == 22
    :window | :doorstep => warmth == (22 + air) / 2
    :plank | :lane => warmth == air
    :flue | :hearth => warmth == 32
    else => false
  }
}

// Newest first lets an older tray go ahead only if the newer one hasn't yet joined the queue. Ready
// first does so only if the newer one isn't yet ready, and takes an unready tray only if it's
// oldest.
spec fn may_cross_before(tray: Tray, other: Tray, settings: Settings) -> Bool {
  match settings.order {
    :oldest_first => tray.batch.number < other.batch.number
    :newest_first => tray.batch.number > other.batch.number or tray.turn.taken < other.batch.queued
    :ready_first => {
      ready_after = route(settings).ready_after(settings.night_air())
      if tray.batch.number > other.batch.number {
        tray.wait() >= ready_after
      } else {
        tray.turn.taken - other.batch.queued < ready_after
      }
    }
  }
}

pub fn Night.new(settings: Settings) -> Night {
  claim never panics
  claim result.settings == settings
  claim result.total_wait() == timetabled_wait(settings.pace, route(settings), settings.seed)

  // Whatever the other settings are, reopening the lane ruins every loaf, and a rest mends it.
  claim if settings.lane == :reopened { are_all(result.journeys, :doorstop) }
  claim if settings.lane == :rested { are_all(result.journeys, :cottager) }

  Timetable { batches, turns } = plan(settings.pace, route(settings), settings.seed)
  trays = serve(batches, turns, settings.order, route(settings).ready_after(settings.night_air()))
  journeys = trays.map(tray => follow(tray, settings))

  // The journeys have the numbers of the batches, and the waits of the trays.
  proof permutation_map(trays.map(tray => tray.batch), batches, batch => batch.number)
  prove batches.map(batch => batch.number) == range_list(1, tray_count + 1)
  prove journeys.map(journey => journey.number())
    == trays.map(tray => tray.batch).map(batch => batch.number)
  prove journeys.map(journey => journey.tray.wait()) == trays.map(tray => tray.wait())

  // A tray's number leads back to its batch, and so to its age and its hesitation.
  prove every tray in trays { batches.get(tray.batch.number - 1) == tray.batch }
  prove every j in 0..trays.size {
    every i in 0..j { may_cross_before(trays[i], trays[j], settings) }
  }

  // So does a journey's, since it keeps its tray.
  prove every i in 0..trays.size { journeys[i].tray == trays[i] }
  prove every journey in journeys { batches.get(journey.number() - 1) == journey.tray.batch }

  prove journeys.map(journey => journey.tray.batch) == trays.map(tray => tray.batch)
  prove journeys.map(journey => journey.tray.turn) == turns

  // An open lane is clear before each batch is ready, so the waits add up to nothing.
  prove if settings.lane != :dug_up {
    every tray in trays { tray.wait() == 0 }
  } by {
    prove every i in 0..turns.size { turns[i].taken == batches[i].queued }
    prove turns.map(turn => turn.taken) == batches.map(batch => batch.queued)
    prove trays.sum(tray => tray.wait()) == 0
  }

  Night { settings, journeys }
}

fn follow(tray: Tray, settings: Settings) -> Journey {
  proved require tray.turn.taken < tray.turn.landed
  spec is_prompt = goes_straight_through(tray, route(settings))
  claim result.tray == tray and belongs_to_night(result, settings)
  claim if is_prompt and settings.lane == :reopened { identify(result.loaf) == :doorstop }
  claim if is_prompt and settings.lane == :rested { identify(result.loaf) == :cottager }

  journey = Journey(tray, route(settings), settings.night_air())
  proof if is_prompt and settings.lane != :dug_up {
    only_a_rest_can_prove_the_dough(journey, settings)
  }

  journey
}

// Only the moment out of doors varies, and eight minutes at 18 °C is too little to matter.
proof fn only_a_rest_can_prove_the_dough(journey: Journey, settings: Settings) {
  require belongs_to_night(journey, settings) and settings.lane != :dug_up
  require goes_straight_through(journey.tray, route(settings))

  spec rise = journey.loaf.rise()
  claim if settings.lane == :reopened { rise < 20 } else { 80 <= rise < 100 }
  claim journey.loaf.chill < 400

  (stays, air) = (journey.stays, settings.night_air())
  indoors = Spell { minutes: route(settings).approach.minutes, warmth: 22 }
  doorstep = Spell { minutes: 0, warmth: (22 + air) / 2 }
  outdoors = Spell { minutes: 2 + journey.tray.turn.hesitation.minutes, warmth: air }
  hearth = Spell { minutes: 2, warmth: 32 }
  prove stays == [stays[0], stays[1], stays[2], stays[3], stays[4], stays[5], stays[6], stays[7]]
  prove stays[0].spell() is none and stays[1].spell() is none
  prove stays[2].spell() == indoors and stays[3].spell() == doorstep
  prove stays[4].spell() == outdoors and stays[5].spell() == hearth
  prove stays[6].spell() is none and stays[7].spell() is none
  prove stays.filter_map(stay => stay.spell()) == [indoors, doorstep, outdoors, hearth]
  longer_or_warmer_never_rises_less(outdoors, Spell { minutes: 8, warmth: 18 })
  prove journey.loaf.gas == 900 * indoors.minutes + outdoors.gas() + 3200
}

spec fn goes_straight_through(tray: Tray, way: Route) -> Bool {
  tray.wait() == 0
    and tray.batch.queued == tray.batch.mixed + way.approach.minutes
    and tray.turn.landed == tray.turn.taken + way.crossing.minutes + tray.turn.hesitation.minutes
    and tray.turn.loaded == tray.turn.landed + way.arrival.minutes
}

spec fn are_all(journeys: [Journey], species: Species) -> Bool {
  every journey in journeys { identify(journey.loaf) == species }
}

spec fn timetabled_wait(pace: Pace, way: Route, seed: Seed) -> Int {
  Timetable { batches, turns } = plan(pace, way, seed)
  turns.sum(turn => turn.taken) - batches.sum(batch => batch.queued)
}

// All the minutes that trays spent in the queue.
pub fn Night.total_wait(self) -> Int { @journeys.sum(journey => journey.tray.wait()) }

pub proof fn the_order_never_changes_the_total_wait(settings: Settings, order: Order) {
  claim Night(Settings { ..settings, order }).total_wait() == Night(settings).total_wait()
}

pub proof fn a_wait_is_the_time_spent_in_the_queue(night: Night, journey: Journey) {
  require night.journeys.has(journey)
  claim journey.tray.wait() == journey.stays.sum(stay => if stay.place is :window | :doorstep {
    stay.until - stay.from
  } else {
    0
  })
}

pub proof fn a_loaf_is_on_the_shelf_once_it_is_baked(night: Night, journey: Journey, minute: Int) {
  require night.journeys.has(journey) and 0 <= minute < day_end
  claim (journey.stay_at(minute).place == :shelf) == (minute >= journey.baked())
}

// Plate I relies on this to find the one job that each crew has in hand.
pub proof fn the_mixer_and_the_crossing_take_one_tray_at_a_time(
  night: Night,
  i: Int,
  j: Int,
  minute: Int,
) {
  require 0 <= i < j < night.journeys.size and 0 <= minute < day_end

  spec place = night.journeys[i].stay_at(minute).place
  claim if place is :mixer | :plank | :lane { night.journeys[j].stay_at(minute).place != place }
}

// This holds however the two nights' other settings differ.
pub proof fn a_seed_repeats_its_hesitations(first: Night, second: Night) {
  require first.settings.seed == second.settings.seed
  claim every one in first.journeys {
    every other in second.journeys {
      if one.number() == other.number() { one.tray.batch.hesitation == other.tray.batch.hesitation }
    }
  }

  claim every i in 0..tray_count {
    first.journeys[i].tray.turn.hesitation == second.journeys[i].tray.turn.hesitation
  }
}

// The minute at which the last loaf comes out of the oven.
pub fn Night.last_baked(self) -> Int {
  claim never panics
  claim every journey in @journeys { journey.baked() <= result }
  claim any journey in @journeys { journey.baked() == result }

  @journeys.map(journey => journey.baked()).max() else panic("a night has no trays")
}

pub fn Night.as_mixed(self) -> List<Journey> {
  // Each plate draws this list, so it has to be the whole night, from tray 1 to tray 24.
  claim is_permutation(result, @journeys)
  claim result.map(journey => journey.number()) == range_list(1, tray_count + 1)

  sorted = @journeys.sorted_by(journey => journey.number())

  // Sorting keeps the numbers, and they have only one sorted order.
  proof permutation_map(sorted, @journeys, journey => journey.number())
  proof permutation_sorted(
    sorted.map(journey => journey.number()),
    range_list(1, tray_count + 1),
    (a, b) => a < b,
  )
  sorted
}

pub fn Night.count(self, family: Family) -> Int {
  @journeys.count(journey => identify(journey.loaf).family == family)
}

// A night lasts until six in the morning, or until the hour after its last loaf if that's later.
pub fn Night.length(self) -> Int {
  claim never panics
  claim every journey in @journeys { journey.baked() < result }

  max(480, (@last_baked() / 60 + 1) * 60)
}

pub fn Night.longest_wait(self) -> Int {
  claim never panics
  claim every journey in @journeys { journey.tray.wait() <= result }
  claim any journey in @journeys { journey.tray.wait() == result }

  @journeys.map(journey => journey.tray.wait()).max() else panic("a night has no trays")
}

// All the minutes that the mixer held off.
pub fn Night.total_held(self) -> Int { @journeys.sum(journey => journey.tray.batch.held) }

pub fn Night.is_holding_off(self, minute: Int) -> Bool {
  @journeys.any(journey => journey.tray.batch.is_held_at(minute))
}

// The minute at which a tray became ready, unless it left the window sooner or was never there.
pub fn Night.ready_at(self, journey: Journey) -> Minute? {
  claim never panics

  ready_after = route(@settings).ready_after(@settings.night_air())
  if @settings.lane != :dug_up or journey.tray.wait() < ready_after { return none }
  journey.tray.batch.queued + ready_after
}

// The turns at which ready first found no tray ready, and so took one that wasn't.
pub fn Night.unready_turns(self) -> Int {
  claim never panics

  if @settings.order != :ready_first or @settings.lane != :dug_up { return 0 }
  @journeys.count(journey => @ready_at(journey) is none)
}

// The number of trays by the window.
pub fn Night.queue_at(self, minute: Int) -> Int {
  @journeys.count(journey => journey.tray.batch.queued <= minute < journey.tray.turn.taken)
}

// The queue's length at each minute of the night.
pub fn Night.queue_lengths(self) -> List<Int> {
  claim never panics
  claim result.size == @length()
  claim every minute in 0..result.size { result[minute] == @queue_at(minute) }

  List.filled_by(@length(), minute => @queue_at(minute))
}

pub fn Night.fullest_queue(self) -> Int {
  claim never panics
  claim @queue_lengths().has(result) and every length in @queue_lengths() { length <= result }

  @queue_lengths().max() else panic("a night has no minutes")
}

pub fn Night.sightings(self, species: Species) -> List<Journey> {
  @journeys.filter(journey => identify(journey.loaf) == species)
}
