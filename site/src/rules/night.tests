import ./dough { Loaf }
import ./hesitations { hesitations }
import ./places { Place }
import ./settings { Lane }

// The model plays a night one minute at a time, with no timetable. It takes the seed's hesitations
// from the real code, and has its own copy of every other rule and number.
data Model {
  settings: Settings,
  trays: List<ModelTray> = List.filled(24, ModelTray {}),
  crossings: Int = 0,
  turns_with_none_ready: Int = 0,
  is_holding_off: Bool = false,
}

data ModelTray {
  place: Place = :stack,
  leaves: Int? = none,
  held: Int = 0,
  wait: Int = 0,
  ready_at: Int? = none,
  gas: Int = 0,
  chill: Int = 0,
}

fn ModelTray.enter(edit self, place: Place, leaves: Int?) {
  @place = place
  @leaves = leaves
}

fn ModelTray.move_on(edit self, lane: Lane, minute: Int) {
  match (@place, lane) {
    (:mixer, :dug_up) => @enter(:hoist, minute + 3)
    (:mixer, :reopened) => @enter(:passage, minute + 2)
    (:mixer, :rested) => @enter(:rack, minute + 60)
    (:hoist, _) => @enter(:window, none)
    (:passage | :rack, _) => @enter(:doorstep, none)
    (:plank, _) => @enter(:flue, minute + 12)
    (:lane, _) => @enter(:hearth, minute + 2)
    (:flue | :hearth, _) => @enter(:oven, minute + 24)
    else => @enter(:shelf, none)
  }
}

fn ModelTray.is_queueing(self) -> Bool { @place is :window | :doorstep }

fn ModelTray.is_ready(self) -> Bool { @place == :window and 2 * @gas >= 64_000 }

fn ModelTray.spend_a_minute(edit self, air: Int) {
  warmth = match @place {
    :stack | :mixer | :oven | :shelf => return
    :hoist | :passage | :rack => 22
    :window | :doorstep => (22 + air) / 2
    :plank | :lane => air
    :flue | :hearth => 32
  }

  @gas += (warmth + 8).pow(2)
  if warmth < 14 { @chill += 14 - warmth }
  if @is_queueing() { @wait += 1 }
}

fn Model.is_full(self) -> Bool {
  room = @settings.room else return false
  @trays.count(tray => tray.place is :hoist | :window) >= room
}

fn Model.begin_mixing(edit self, minute: Int) {
  @is_holding_off = false
  if @trays.any(tray => tray.place == :mixer) { return }
  next = @trays.find_where(tray => tray.place == :stack) else return
  if @is_full() {
    @is_holding_off = true
    @trays[next].held += 1
    return
  }

  pause = hesitations(@settings.seed, :mixer, 24)[next].minutes
  @trays[next].enter(:mixer, minute + @settings.pace + pause)
}

fn Model.begin_crossing(edit self, minute: Int) {
  if @settings.lane == :dug_up and minute < 90 { return }
  if @trays.any(tray => tray.place is :plank | :lane) { return }
  oldest = @trays.find_where(tray => tray.is_queueing()) else return
  newest = @trays.find_last_where(tray => tray.is_queueing()) else return
  next = match @settings.order {
    :oldest_first => oldest
    :newest_first => newest
    :ready_first => @trays.find_last_where(tray => tray.is_ready()) else oldest
  }

  if not @trays.any(tray => tray.is_ready()) { @turns_with_none_ready += 1 }
  pause = hesitations(@settings.seed, :carriers, 24)[@crossings].minutes
  @crossings += 1
  if @settings.lane == :dug_up {
    @trays[next].enter(:plank, minute + [22, 18, 15, 12, 10, 8][@settings.hands - 1] + pause)
  } else {
    @trays[next].enter(:lane, minute + 2 + pause)
  }
}

fn Model.play(edit self, minute: Int) {
  for edit tray in @trays {
    if tray.leaves == minute { tray.move_on(@settings.lane, minute) }
    if tray.is_ready() and tray.ready_at is none { tray.ready_at = minute }
  }

  // A tray that's taken makes room in the same minute.
  @begin_crossing(minute)
  @begin_mixing(minute)
  for edit tray in @trays { tray.spend_a_minute(18 - @settings.chill) }
}

fn expect_the_models_night(settings: Settings) {
  night = Night(settings)
  journeys = night.as_mixed()
  var model = Model { settings }, queue = List.filled(night.length(), 0)
  for minute in 0..=night.last_baked() {
    model.play(minute)
    expect model.trays.all(tray => tray.place == :shelf) == (minute == night.last_baked())
    expect night.is_holding_off(minute) == model.is_holding_off
    queue[minute] = model.trays.count(tray => tray.place == :window)
    for i, tray in model.trays {
      expect journeys[i].stay_at(minute).place == tray.place
      expect journeys[i].dough_at(minute + 1) == Loaf { gas: tray.gas, chill: tray.chill }
    }
  }

  for i, tray in model.trays {
    expect journeys[i].loaf == Loaf { gas: tray.gas, chill: tray.chill }
    expect journeys[i].tray.wait() == tray.wait
    expect journeys[i].tray.batch.held == tray.held
    expect night.ready_at(journeys[i]) == tray.ready_at
  }

  expect night.queue_lengths() == queue and night.fullest_queue() == queue.max()
  goes_by_the_dough = settings.order == :ready_first and settings.lane == :dug_up
  expect night.unready_turns() == if goes_by_the_dough { model.turns_with_none_ready } else { 0 }
  expect night.total_held() == model.trays.sum(tray => tray.held)
  expect night.total_wait() == model.trays.sum(tray => tray.wait)
  expect night.longest_wait() == model.trays.map(tray => tray.wait).max()
}

test "a night agrees with one that's played out minute by minute" (settings: Settings) {
  expect_the_models_night(settings)
}

test "so does a night with every slider at one of its ends" {
  expect_the_models_night(Settings {
    pace: each(8, 18),
    hands: each(1, 6),
    chill: each(0, 24),
    order: each(:oldest_first, :newest_first, :ready_first),
    lane: each(:dug_up, :reopened, :rested),
    seed: 999,
  })
}

test "so does a dug-up night under each limit" {
  set_time_limit(120s)
  (pace, hands) = each((8, 1), (12, 4), (18, 1), (18, 6))
  order = each(Order.oldest_first, Order.newest_first, Order.ready_first)
  for room in 1..=12 {
    expect_the_models_night(Settings { pace, hands, room, order, seed: room })
  }
}

test "so does ready first at each warmth, on a night that has turns with no tray ready" {
  set_time_limit(120s)
  (pace, hands) = each((9, 2), (12, 5))
  for chill in 0..=24 {
    expect_the_models_night(Settings { pace, hands, chill, order: :ready_first, seed: chill + 1 })
  }
}

test "every order has the same queue, whose lengths add up to the total wait" (settings: Settings) {
  oldest = Night(Settings { ..settings, lane: :dug_up, order: :oldest_first })
  for order in Order.all {
    other = Night(Settings { ..oldest.settings, order })
    expect oldest.queue_lengths() == other.queue_lengths()
    expect other.queue_lengths().sum() == other.total_wait()
  }
}

fn crossing_order(settings: Settings) -> List<Int> {
  Night(settings).journeys.map(journey => journey.number())
}

test "ready first takes the first night's trays as they ripen, and then goes back for the rest" {
  first_night = Settings { pace: 9, hands: 2, chill: 12, order: :ready_first }
  expect crossing_order(first_night)
    == [2, 4, 6, 8, 10, 11, 12, 14, 16, 18, 20, 22, 24, 23, 21, 19, 17, 15, 13, 9, 7, 5, 3, 1]
  expect crossing_order(Settings { ..first_night, chill: 4 })[0] == 4

  // In the frost, no tray is ready for any of the first four turns.
  expect crossing_order(Settings { ..first_night, chill: 23 })[..6] == [1, 2, 3, 4, 5, 7]
}

test "the same settings give the same night" (settings: Settings) {
  first = Night(settings)
  expect Night(settings) == first
}

// Newest first can make fewer monsters, but it never spares the unluckiest tray.
test "newest first never shortens the longest wait" (settings: Settings) {
  oldest = Night(Settings { ..settings, order: :oldest_first })
  expect Night(Settings { ..settings, order: :newest_first }).longest_wait()
    >= oldest.longest_wait()
}

// Every time, place and loaf of a night, folded into one number.
fn fingerprint(night: Night, so_far: Int) -> Int {
  var folded = so_far
  for journey in night.journeys {
    times = journey.stays.flat_map(stay => [Int(stay.place), Int(stay.until)])
    for figure in times + [journey.number(), journey.loaf.gas, journey.loaf.chill] {
      folded = (folded * 1009 + figure) % 1_000_000_007
    }
  }

  folded
}

// The answer was taken from the guide as it stood before the window had a limit.
test "with no limit, every night is as it was" {
  set_time_limit(120s)
  var folded = 0, nights = 0
  for pace in 8..=18 {
    for hands in 1..=6 {
      for lane in Lane.all {
        for order in [Order.oldest_first, Order.newest_first] {
          nights += 1
          settings = Settings { pace, hands, chill: nights % 25, order, lane, seed: nights }
          folded = fingerprint(Night(settings), folded)
        }
      }
    }
  }

  expect folded == 369_198_263
}

// This answer was taken before there was a third order.
test "with oldest first or newest first, every night under a limit is as it was" {
  set_time_limit(120s)
  var folded = 0, nights = 0
  for room in 1..=12 {
    for hands in 1..=6 {
      for lane in Lane.all {
        for order in [Order.oldest_first, Order.newest_first] {
          nights += 1
          (pace, chill) = (8 + nights % 11, nights % 25)
          settings = Settings { pace, hands, chill, room, order, lane, seed: nights }
          folded = fingerprint(Night(settings), folded)
        }
      }
    }
  }

  expect folded == 920_357_844
}
