// Where each tray is drawn on Plate I. The rules count whole minutes, and this fills in between.
import ../rules/hesitations { Hesitation }
import ../rules/journey { Journey, Stay }
import ../rules/night { Night }
import ../rules/places { Place }
import ../rules/queue { Tray }
import ../rules/timetable { tray_count }
import ./geometry { Point, fraction, partway, ramp }

// How far through a job someone is, from 0 to 1, and whether they've stopped for the moment.
pub data Job { done: F64, hesitation: Hesitation, is_paused: Bool }

// A hesitation comes in the middle of its job, where Plate II marks it.
fn Job.new(stay: Stay, hesitation: Hesitation, now: F64) -> Job {
  half = F64(stay.minutes() - hesitation.minutes) / 2.0
  (from, until) = (F64(stay.from), F64(stay.until))
  Job {
    done: (ramp(now, from, from + half) + ramp(now, until - half, until)) / 2.0,
    hesitation,
    is_paused: from + half <= now < until - half,
  }
}

// The job that's in hand at the mixer or the crossing, each of which takes one tray at a time.
pub fn job_in(night: Night, place: Place, now: F64) -> Job? {
  minute = whole_minute(now)
  journey = try night.journeys.first_where(one => one.stay_at(minute).place == place)
  Job(journey.stay_at(minute), journey.hesitation_in(place), now)
}

// This share of a move is spent in lifting the tray from where it was.
const lifting = 0.2

pub fn whole_minute(now: F64) -> Int { now.floor().to_int_clamped(0, 1439) }

pub fn position(journey: Journey, now: F64) -> Point {
  stay = journey.stay_at(whole_minute(now))
  (start, end) = track(stay.place, journey.tray)
  if stay.from == 0 { return start }

  // Crossing the lane leaves no time for the hoist, so a tray comes down as its rest ends.
  if stay.place == :rack and now > F64(stay.until - 1) {
    return partway(way_out(:rack, journey.tray), fraction(now))
  }

  before = way_out(journey.stay_at(stay.from - 1).place, journey.tray)
  lift = before[before.size - 1..] + way_in(stay.place, journey.tray)
  if start == end {
    return partway(lift, ramp(now, F64(stay.from), F64(stay.from + 1)))
  }

  done = Job(stay, journey.hesitation_in(stay.place), now).done
  partway(lift, ramp(done, 0.0, lifting)).toward(end, ramp(done, lifting, 1.0))
}

const bench = Point(163.0, 395.0)
const hoist_foot = Point(41.0, 400.0)
const hoist_head = Point(41.0, 270.0)
const door = Point(256.0, 398.0)
const flue_foot = Point(572.0, 400.0)
const oven_mouth = Point(626.0, 400.0)

// The corners that a tray turns as it's lifted into a place, and then the start of its track.
pub fn way_in(place: Place, tray: Tray) -> List<Point> {
  start = track(place, tray).0
  match place {
    :rack => [hoist_foot, hoist_head, start]
    :oven => [oven_mouth, start]
    :shelf => [oven_mouth, flue_foot, Point(572.0, 279.0), Point(620.0, 279.0), start]
    else => [start]
  }
}

// The end of a tray's track, and then any corners that it turns before its stay is over.
pub fn way_out(place: Place, tray: Tray) -> List<Point> {
  end = track(place, tray).1
  if place == :rack { [end, hoist_head, hoist_foot, bench, door] } else { [end] }
}

// Where a tray enters a place and where it leaves, which are the same if it stands still there.
pub fn track(place: Place, tray: Tray) -> (Point, Point) {
  require 1 <= tray.batch.number <= tray_count
  claim never panics

  number = tray.batch.number
  match place {
    :stack => standing(218.0, 350.0 + 3.2 * F64(number))
    :mixer => (bench, bench)
    :hoist => (hoist_foot, hoist_head)
    :window | :rack => pigeonhole(79, 30, number - 1)
    :plank => (Point(275.0, 238.0), Point(556.0, 238.0))
    :flue => (Point(572.0, 238.0), flue_foot)
    :passage => (Point(175.0, 395.0), door)
    :doorstep => (door, door)
    :lane => (door, Point(550.0, 398.0))
    :hearth => (Point(550.0, 398.0), Point(600.0, 400.0))
    :oven =>
      standing(F64(643 + 34 * (tray.turn.number % 2)), F64(376 + 27 * (tray.turn.number / 2 % 2)))
    :shelf => pigeonhole(633, 26, number - 1)
  }
}

fn standing(x: F64, y: F64) -> (Point, Point) { (Point(x, y), Point(x, y)) }

fn pigeonhole(left: Int, pitch: Int, index: Int) -> (Point, Point) {
  standing(F64(left + pitch * (index % 6)), F64(183 + 32 * (index / 6)))
}

pub proof fn every_track_lies_in_its_place(place: Place, tray: Tray) {
  require 1 <= tray.batch.number <= tray_count and tray.turn.number >= 1
  claim lies_in(track(place, tray).0, place) and lies_in(track(place, tray).1, place)
}

// The part of Plate I that each place has, as measured from scene/houses.stet.
pub fn lies_in(point: Point, place: Place) -> Bool {
  Point { x, y } = point
  match place {
    :stack => 186.0 <= x <= 252.0 and 340.0 <= y <= 430.0
    :mixer => 140.0 <= x <= 186.0 and 390.0 <= y <= 400.0
    :hoist => 28.0 <= x <= 54.0 and 183.0 <= y <= 430.0
    :window | :rack => 64.0 <= x <= 244.0 and 158.0 <= y <= 284.0
    :plank => 244.0 <= x <= 556.0 and 220.0 <= y <= 268.0
    :flue => 559.0 <= x <= 585.0 and 183.0 <= y <= 430.0
    :passage => 140.0 <= x <= 264.0 and 380.0 <= y <= 430.0
    :doorstep => 252.0 <= x <= 264.0 and 380.0 <= y <= 430.0
    :lane => 244.0 <= x <= 556.0 and 380.0 <= y <= 430.0
    :hearth => 536.0 <= x <= 616.0 and 380.0 <= y <= 430.0
    :oven => 622.0 <= x <= 698.0 and 363.0 <= y <= 406.0
    :shelf => 620.0 <= x <= 776.0 and 158.0 <= y <= 284.0
  }
}

// The pigeonholes are filled from the left, a shelf at a time, so no two trays share one.
pub proof fn each_tray_has_its_own_pigeonhole(tray: Tray) {
  require 1 <= tray.batch.number <= tray_count
  claim stands_in_pigeonhole(track(:window, tray), 64, 30, tray.batch.number)
  claim stands_in_pigeonhole(track(:rack, tray), 64, 30, tray.batch.number)
  claim stands_in_pigeonhole(track(:shelf, tray), 620, 26, tray.batch.number)
}

spec fn stands_in_pigeonhole(ends: (Point, Point), left: Int, pitch: Int, number: Int) -> Bool {
  (side, top) = (left + pitch * ((number - 1) % 6), 158 + 32 * ((number - 1) / 6))
  Point { x, y } = ends.0
  ends.0 == ends.1 and F64(side) < x < F64(side + pitch) and F64(top) < y < F64(top + 28)
}

// How far across the lane a baker is, from 0 to 1.
pub data Carrier { across: F64, has_tray: Bool }

// Each baker carries the tray along one stretch, and has the rest of the turn to stroll back.
pub fn carrier_at(hand: Int, hands: Int, done: F64) -> Carrier {
  carrying = (1.0 - lifting) / F64(hands)
  since_taking = fraction(done - lifting - carrying * F64(hand))
  along_stretch = min(ramp(since_taking, 0.0, carrying), ramp(since_taking, 1.0, carrying))
  Carrier { across: (F64(hand) + along_stretch) / F64(hands), has_tray: since_taking < carrying }
}
