// The places where a tray can be, how warm they are, and the way that leads through them.
import ./dough { Celsius, Minutes, Spell, bake }
import ./settings { Hands, Room, Settings }

pub table Place | phrase: Str {
  stack         | "in the stack, empty"
  mixer         | "at the mixer"
  hoist         | "on the hoist"
  window        | "by the window"
  plank         | "on the plank"
  flue          | "beside the flue"
  rack          | "resting on the rack"
  passage       | "in the passage"
  doorstep      | "on the doorstep"
  lane          | "in the lane"
  hearth        | "on the hearth"
  oven          | "in the oven"
  shelf         | "on the shelf"
}

const indoors = 22
const fireside = 32

// The warmth that raw dough meets here. There's no dough until it's mixed, and the oven kills the
// yeast, so nothing rises at either end of the way.
pub fn Place.warmth(self, night_air: Celsius) -> Celsius? {
  match self {
    :stack | :mixer | :oven | :shelf => none
    :hoist | :rack | :passage => indoors
    :window | :doorstep => (indoors + night_air) / 2
    :plank | :lane => night_air
    :flue | :hearth => fireside
  }
}

// A part of the way, and the time that it takes if nobody hesitates.
pub data Leg { place: Place, minutes: Minutes }

// The way from the mixer to the oven. One tray makes the crossing at a time, and none before the
// minute that it opens. If it has a limit, that's on the approach and the queue together.
pub data Route {
  approach: Leg,
  queue: Place,
  room: Room?,
  opens: Minutes,
  crossing: Leg,
  arrival: Leg,
}

// Along a route that's this short, even the slowest night is over within a day.
pub spec fn Route.is_short(self) -> Bool {
  @approach.minutes <= (if @room is none { 60 } else { 3 })
    and @opens <= 90
    and @crossing.minutes <= 22
    and @arrival.minutes <= 12
}

// The wait that makes a tray ready. Every tray comes to the queue the same way, so it's the same
// for all of them.
pub fn Route.ready_after(self, night_air: Celsius) -> Int {
  proved require @approach.place is :hoist | :rack | :passage and @queue is :window | :doorstep
  claim never panics

  on_the_way = @approach.place.warmth(night_air) else panic("no dough comes to the queue")
  in_the_queue = @queue.warmth(night_air) else panic("no dough waits in the queue")
  bake([Spell { minutes: @approach.minutes, warmth: on_the_way }]).minutes_until_ready(in_the_queue)
}

// The plank can't go out until the road-menders have gone home, at half past eleven.
const menders_leave = 90

pub fn route(settings: Settings) -> Route {
  claim result.is_short()

  match settings.lane {
    :dug_up => over_the_plank(settings.hands, settings.room)
    :reopened => across_the_cobbles(Leg { place: :passage, minutes: 2 })
    :rested => across_the_cobbles(Leg { place: :rack, minutes: 60 })
  }
}

fn over_the_plank(hands: Hands, room: Room?) -> Route {
  Route {
    approach: Leg { place: :hoist, minutes: 3 },
    queue: :window,
    room,
    opens: menders_leave,
    crossing: Leg { place: :plank, minutes: plank_minutes(hands) },
    arrival: Leg { place: :flue, minutes: 12 },
  }
}

fn across_the_cobbles(approach: Leg) -> Route {
  Route {
    approach,
    queue: :doorstep,
    room: none,
    opens: 0,
    crossing: Leg { place: :lane, minutes: 2 },
    arrival: Leg { place: :hearth, minutes: 2 },
  }
}

// The more bakers stand on the plank, the less far each has to shuffle.
pub table plank_minutes(hands: Hands) -> Minutes {
  1    => 22
  2    => 18
  3    => 15
  4    => 12
  5    => 10
  else => 8
}
