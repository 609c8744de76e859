// The tray that the reader has picked out, which all three plates then mark.
import ../rules/journey { Journey }
import ./bakery
import ./clock

// Only the number is kept, so that the same tray can be watched while the sliders move.
pub var number: Int? = none

pub live journey = bakery.tonight.journeys.first_where(one => one.number() == @number)

// Picks a tray out, and turns the clock to the middle of its longest stay.
pub fn pick(picked: Journey) {
  @number = picked.number()
  stay = picked.longest_stay()
  clock.stop_at((stay.from + stay.until) / 2)
}

pub fn release() { @number = none }

pub fn touch(touched: Journey) {
  if touched.number() == @number { release() } else { pick(touched) }
}
