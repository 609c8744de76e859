// How dough becomes a loaf. This file imports nothing, so a loaf can't know of trays, queues or
// seeds. All that it's told is how long the dough spent at each warmth.

pub type Celsius = Int where -6 <= it <= 32

// No dough waits for more than a day.
pub type Minutes = Int where 0 <= it <= 1440

// A stretch of time at one warmth.
pub data Spell { minutes: Minutes, warmth: Celsius }

// Gas swells a loaf and opens its crumb. Chill thickens, darkens and blisters its crust.
pub data Loaf { gas: Int, chill: Int }

// The gas in a loaf that has risen just enough, which takes about 71 minutes at 22 °C.
const perfect_gas = 64_000

// The bakers call dough ready once it has risen this far.
pub const ready_rise = 50

// Dough that's colder than this grows a skin.
const skinning_point = 14

// Yeast works by the square of how far it is above the warmth at which it stops, here -8 °C.
pub fn Spell.gas(self) -> Int { @minutes * (@warmth + 8) * (@warmth + 8) }

fn Spell.chill(self) -> Int { @minutes * max(0, skinning_point - @warmth) }

pub fn bake(spells: [Spell]) -> Loaf {
  // That's a spell for every minute of the day, and is too few for the sums to overflow.
  require spells.size <= 1440
  claim never panics

  // Every spell counts, and nothing else does.
  claim result.gas == spells.sum(spell => spell.gas())
  claim result.chill == spells.sum(spell => spell.chill())

  Loaf { gas: spells.sum(spell => spell.gas()), chill: spells.sum(spell => spell.chill()) }
}

// How far the loaf rose, as a percentage of just enough.
pub fn Loaf.rise(self) -> Int {
  claim if @gas >= 0 {
    result * perfect_gas <= 100 * @gas < (result + 1) * perfect_gas
  }

  @gas / (perfect_gas / 100)
}

// How much longer the dough needs at this warmth before it's ready.
pub fn Loaf.minutes_until_ready(self, warmth: Celsius) -> Int {
  max(0, risen_to(ready_rise).gas - @gas).ceil_div(Spell { minutes: 1, warmth }.gas())
}

pub fn risen_to(rise: Int, chill: Int = 0) -> Loaf {
  Loaf { gas: rise * (perfect_gas / 100), chill }
}

pub proof fn longer_or_warmer_never_rises_less(less: Spell, more: Spell) {
  require less.minutes <= more.minutes and less.warmth <= more.warmth
  claim less.gas() <= more.gas()
}

pub proof fn dough_keeps_rising_while_it_waits(less: Spell, more: Spell) {
  require less.minutes < more.minutes and less.warmth == more.warmth
  claim less.gas() < more.gas()
}

pub proof fn longer_or_colder_never_chills_less(less: Spell, more: Spell) {
  require less.minutes <= more.minutes and less.warmth >= more.warmth
  claim 0 <= less.chill() <= more.chill()
}

pub proof fn only_time_in_the_cold_chills_dough(spell: Spell) {
  claim (spell.chill() > 0) == (spell.minutes > 0 and spell.warmth < 14)
}
