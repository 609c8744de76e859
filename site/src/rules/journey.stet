// One tray's night, as a run of stays with no gap between them and no overlap.
import ./dough { Celsius, Loaf, Minutes, Spell, bake }
import ./hesitations { Hesitation }
import ./places { Place, Route }
import ./queue { Minute, Tray }

pub const day_end = 1440

// A tray is in this place from one minute up to, but not including, another.
pub data Stay { place: Place, from: Minute, until: Minute, warmth: Celsius? } where from <= until

pub fn Stay.covers(self, minute: Int) -> Bool { @from <= minute < @until }

pub fn Stay.minutes(self) -> Minutes { @until - @from }

// What the raw dough met during this stay, if there was any.
pub fn Stay.spell(self) -> Spell? {
  claim result?.warmth == @warmth
  claim if result is some(spell) { spell.minutes == @until - @from }

  Spell { minutes: @minutes(), warmth: try @warmth }
}

// The gas that the dough has made during this stay, by some minute.
pub spec fn Stay.gas_by(self, minute: Minute) -> Int {
  warmth = @warmth else return 0
  if minute < @from { 0 } else { Spell { minutes: min(@until, minute) - @from, warmth }.gas() }
}

pub type Journey {
  pub readonly tray: Tray,
  pub readonly stays: List<Stay>,
  pub readonly loaf: Loaf,
}
  // The tray is always somewhere, and is never in two places.
  claim every minute in 0..day_end { @stays.count(stay => stay.covers(minute)) == 1 }
  // The stays begin and end at the tray's own times, so what's proved of those holds of them too.
  claim keep_to_timetable(@stays, @tray)
  // The dough rises somewhere, so there's always a place where it lingered.
  claim any stay in @stays { stay.warmth is not none and stay.from < stay.until }
  // Its loaf comes of the time and warmth of those same stays, and of nothing else.
  claim @loaf == bake(@stays.filter_map(stay => stay.spell()))

spec fn keep_to_timetable(stays: [Stay], tray: Tray) -> Bool {
  Tray { batch, turn } = tray
  baked = turn.loaded + baking_minutes
  times: [Int] = [
    0,
    batch.begun,
    batch.mixed,
    batch.queued,
    turn.taken,
    turn.landed,
    turn.loaded,
    baked,
    day_end,
  ]
  stays.size == 8
    and every i in 0..8 { stays[i].from == times[i] and stays[i].until == times[i + 1] }
}

pub fn Journey.new(tray: Tray, route: Route, night_air: Celsius) -> Journey {
  proved require route.crossing.place is :plank | :lane and tray.turn.taken < tray.turn.landed
  claim result.tray == tray

  Tray { batch, turn } = tray
  stays: List<Stay> = [
    stay_in(:stack, 0, batch.begun, night_air),
    stay_in(:mixer, batch.begun, batch.mixed, night_air),
    stay_in(route.approach.place, batch.mixed, batch.queued, night_air),
    stay_in(route.queue, batch.queued, turn.taken, night_air),
    stay_in(route.crossing.place, turn.taken, turn.landed, night_air),
    stay_in(route.arrival.place, turn.landed, turn.loaded, night_air),
    stay_in(:oven, turn.loaded, turn.loaded + baking_minutes, night_air),
    stay_in(:shelf, turn.loaded + baking_minutes, day_end, night_air),
  ]

  Journey { tray, stays, loaf: bake(stays.filter_map(stay => stay.spell())) }
}

const baking_minutes = 24

fn stay_in(place: Place, from: Minute, until: Minute, night_air: Celsius) -> Stay {
  Stay { place, from, until, warmth: place.warmth(night_air) }
}

pub fn Journey.number(self) -> Int { @tray.batch.number }

// The minute at which the loaf comes out of the oven.
pub fn Journey.baked(self) -> Int { @tray.turn.loaded + baking_minutes }

pub fn Journey.stay_at(self, minute: Int) -> Stay {
  require 0 <= minute < day_end
  claim never panics
  claim result.covers(minute) and @stays.has(result)

  @stays.first_where(stay => stay.covers(minute)) else panic("a tray is nowhere")
}

// The stays in which the dough was rising.
pub fn Journey.rising(self) -> List<Stay> {
  @stays.filter(stay => stay.warmth is not none and stay.minutes() > 0)
}

// Where the dough lingered, which is the longest of the stays in which it was rising.
pub fn Journey.longest_stay(self) -> Stay {
  claim never panics
  claim @rising().has(result) and every stay in @rising() { stay.minutes() <= result.minutes() }

  // It's never the oven or the shelf, and no stay of the raw dough is overlooked.
  claim @stays.has(result) and result.warmth is not none
  claim every stay in @stays { stay.warmth is none or stay.minutes() <= result.minutes() }

  @rising().max_by(stay => stay.minutes()) else panic("the dough took no time to cross")
}

// The dough as it stands at some minute, which is the loaf that it would make if baked at once.
pub fn Journey.dough_at(self, minute: Minute) -> Loaf {
  claim never panics
  claim result.gas == @stays.sum(stay => stay.gas_by(minute))

  so_far = @stays.filter(stay => stay.from <= minute)
  bake(so_far.filter_map(stay => Stay { ..stay, until: min(stay.until, minute) }.spell()))
}

pub fn Journey.hesitation_in(self, place: Place) -> Hesitation {
  match place {
    :mixer => @tray.batch.hesitation
    :plank | :lane => @tray.turn.hesitation
    else => :steady
  }
}
