// The bakers' little hesitations, which are the only thing that's left to chance.
import random
import ./settings { Seed }

pub table Hesitation | minutes: Int | cause: Str {
  steady             | 0            | "nothing"
  sneeze             | 1            | "a sneeze"
  yawn               | 2            | "a long yawn"
  cat                | 3            | "a word with the cat"
  owl                | 4            | "a possible owl"
  moon               | 6            | "a look at the moon"
}

pub type Crew = mixer | carriers

// Each hesitation is drawn from this bag, so about half of all jobs go without one.
const bag: List<Hesitation> = [
  :steady, :steady, :steady, :steady, :steady, :steady, :sneeze, :sneeze, :yawn, :yawn, :cat, :owl,
  :moon,
]

// How a crew hesitates over its first job, its second, and so on. A hesitation belongs to the job
// and not to the tray, so it comes at the same turn whichever tray is in hand.
pub fn hesitations(seed: Seed, crew: Crew, jobs: Size) -> List<Hesitation> {
  claim result.size == jobs
  claim never panics

  var rng = random.stream(seed, Int(crew))
  List.filled_by(jobs, _ => bag[rng.below(bag.size)])
}
