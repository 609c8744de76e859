// How far the reader has come through the captions.
import ../chapters { Chapter }
import ./bakery
import ./clock
import ./specimen

pub var chapter = Chapter.dug_up

// Whether the plates show some other night than the one that the caption is about.
pub live has_strayed = bakery.settings != @chapter.settings(bakery.settings.seed)

pub fn set_back() { bakery.arrange(@chapter.settings(bakery.settings.seed)) }

// The last page leads round to the first.
pub fn turn(pages: Int) {
  @chapter = Chapter.all[(Int(@chapter) + pages).floor_mod(Chapter.all.size)]
  set_back()
  specimen.release()
  clock.go_to_small_hours()
}
