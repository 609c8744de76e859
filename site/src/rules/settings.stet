// Everything that decides how a night goes.
import ./dough { Celsius }

// The minutes that it takes to mix one tray.
pub type Pace = Int where 8 <= it <= 18

// The bakers who stand on the plank.
pub type Hands = Int where 1 <= it <= 6

// How many degrees colder it is than the mildest night.
pub type Chill = Int where 0 <= it <= 24

// The most trays that may be on the hoist and by the window together.
pub type Room = Int where 1 <= it <= 12

pub type Seed = Int where 1 <= it <= 999

pub table Order | label: Str {
  oldest_first  | "Oldest first"
  newest_first  | "Newest first"
  ready_first   | "Ready first"
}

pub table Lane | label: Str {
  dug_up       | "Dug up"
  reopened     | "Reopened"
  rested       | "With a rest"
}

pub data Settings {
  pace: Pace = 12,
  hands: Hands = 4,
  chill: Chill = 10,
  room: Room? = none,
  order: Order = :oldest_first,
  lane: Lane = :dug_up,
  seed: Seed = 1,
}

pub fn Settings.night_air(self) -> Celsius { 18 - @chill }

// Nobody uses the window once the lane is open, so its limit holds nothing back.
pub fn Settings.room_in_use(self) -> Room? {
  if @lane == :dug_up { @room } else { none }
}

// The plank has work for every hand, and an open lane for just one.
pub fn Settings.idlers(self) -> Int {
  if @lane == :dug_up { 0 } else { @hands - 1 }
}
