import ./places { route }
import ./queue { Batch, Turn }
import ./settings { Settings }

fn waiting_until(taken: Minute) -> Journey {
  batch = Batch { number: 2, begun: 14, mixed: 27, queued: 30, hesitation: :sneeze }
  turn = Turn { number: 2, taken, landed: taken + 15, loaded: taken + 27, hesitation: :cat }
  Journey(Tray { batch, turn }, route(Settings {}), 8)
}

test "a tray leaves each place on the minute that it reaches the next" {
  journey = waiting_until(102)
  expect [13, 26, 29, 101, 116, 128, 152].map(minute => journey.stay_at(minute).place)
    == [:stack, :mixer, :hoist, :window, :plank, :flue, :oven]
  expect [14, 27, 30, 102, 117, 129, 153].map(minute => journey.stay_at(minute).place)
    == [:mixer, :hoist, :window, :plank, :flue, :oven, :shelf]
}

test "dough rises on the hoist, by the window, on the plank and beside the flue" {
  gas = 3 * 30 * 30 + 72 * 23 * 23 + 15 * 16 * 16 + 12 * 40 * 40
  expect waiting_until(102).loaf == Loaf { gas, chill: 15 * 6 }
}

test "a tray that never waited lingered longest on the plank, and not in the oven" {
  expect waiting_until(102).longest_stay().place == :window
  expect waiting_until(30).longest_stay().place == :plank
  expect waiting_until(30).rising().map(stay => stay.place) == [:hoist, :plank, :flue]
}

test "the dough swells from the mixer to the oven, and no further" {
  journey = waiting_until(102)
  expect [0, 27, 28, 40].map(minute => journey.dough_at(minute).gas) == [0, 0, 900, 2700 + 5290]
  expect journey.dough_at(each(129, 600)) == journey.loaf
}
