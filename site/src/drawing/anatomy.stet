// The shape, crumb and crust of a loaf. Everything here is given a Loaf and nothing more, so two
// doughs that met the same time and warmth are drawn alike. The origin is the middle of the base.
import ../rules/dough { Loaf }
import ../rules/species { winter_chill }
import ./geometry { Point, blend, depth_inside, ramp, scatter, wobble }

// The cut face at one rise, clockwise from its bottom left corner.
data Profile { rise: Int, across: List<Int>, up: List<Int> }

fn profile(rise: Int, across: [Int], up: [Int]) -> Profile { Profile { rise, across, up } }

// A wedge, a brick, a burst side, a dome, a crest, a mushroom, a sag, a ruin and a puddle.
const profiles = [
  profile(
    14,
    [-36, -39, -37, -30, -20, -10, 0, 12, 24, 33, 36, 36, 33, 0],
    [0, 2, 6, 8, 11, 14, 17, 20, 23, 23, 14, 4, 0, 0],
  ),
  profile(
    34,
    [-31, -35, -35, -34, -26, -12, 0, 12, 26, 34, 35, 35, 31, 0],
    [0, 4, 14, 26, 30, 30, 31, 30, 30, 26, 14, 4, 0, 0],
  ),
  profile(
    60,
    [-30, -36, -37, -32, -22, -10, 3, 16, 30, 40, 28, 38, 31, 0],
    [0, 6, 18, 32, 41, 46, 48, 47, 43, 32, 23, 11, 0, 0],
  ),
  profile(
    88,
    [-31, -38, -39, -34, -24, -12, 0, 12, 24, 34, 39, 38, 31, 0],
    [0, 7, 22, 38, 50, 56, 58, 56, 50, 38, 22, 7, 0, 0],
  ),
  profile(
    110,
    [-33, -41, -42, -35, -22, -7, 7, 9, 25, 37, 42, 41, 33, 0],
    [0, 8, 26, 46, 61, 70, 74, 65, 58, 44, 25, 8, 0, 0],
  ),
  profile(
    148,
    [-33, -37, -38, -50, -42, -22, 0, 22, 42, 50, 38, 37, 33, 0],
    [0, 8, 30, 44, 66, 77, 80, 77, 66, 44, 30, 8, 0, 0],
  ),
  profile(
    205,
    [-35, -39, -39, -54, -47, -27, -4, 20, 44, 55, 40, 39, 35, 0],
    [0, 8, 28, 39, 65, 77, 71, 71, 61, 36, 27, 8, 0, 0],
  ),
  profile(
    245,
    [-46, -54, -50, -60, -49, -28, -4, 22, 44, 60, 51, 55, 47, 0],
    [0, 5, 16, 27, 52, 48, 28, 39, 46, 23, 14, 5, 0, 0],
  ),
  profile(
    500,
    [-52, -62, -58, -63, -50, -30, -4, 24, 46, 63, 58, 63, 53, 0],
    [0, 3, 10, 18, 35, 30, 18, 23, 30, 16, 9, 3, 0, 0],
  ),
]

pub fn outline(loaf: Loaf) -> List<Point> {
  next = profiles[1..].find_where(known => known.rise >= loaf.rise()) else profiles.size - 2
  (less, more) = (profiles[next], profiles[next + 1])
  share = risen(loaf, less.rise, more.rise)
  List.filled_by(less.across.size, i => less.corner(i).toward(more.corner(i), share))
}

fn Profile.corner(self, index: Int) -> Point { Point(F64(@across[index]), F64(-@up[index])) }

// How far the loaf has risen from one percentage to another, from 0 to 1.
fn risen(loaf: Loaf, from: Int, to: Int) -> F64 { ramp(F64(loaf.rise()), F64(from), F64(to)) }

pub data Hole { centre: Point, width: F64, height: F64 }

// The holes in the crumb swell with the rise, and are squashed flat once the loaf falls.
pub fn holes(loaf: Loaf) -> List<Hole> {
  face = outline(loaf)
  right = face.map(corner => corner.x).max() else panic("a loaf has no corners")
  top = face.map(corner => corner.y).min() else panic("a loaf has no corners")
  squash = blend(1.2, 0.5, risen(loaf, 140, 260))
  var found = List<Hole>()
  for i in 0..90 {
    centre = Point(blend(-right, right, scatter(i).x), top * scatter(i).y)
    swollen = 0.3 + risen(loaf, 20, 190) * (0.7 + 6.0 * wobble(i).pow(4.0))
    width = min(swollen, depth_inside(centre, face) - 5.0)
    if width >= 0.3 { found.push(Hole { centre, width, height: width * squash }) }
  }

  found
}

// A monster's crown parts from its crumb, and leaves a cave beneath it.
pub fn cavern(loaf: Loaf) -> List<Point>? {
  if loaf.rise() < 170 { return none }
  drop = blend(13.0, 25.0, risen(loaf, 170, 205)) - 19.0 * risen(loaf, 205, 250)
  roof = outline(loaf)[4..9].map(corner => Point(corner.x * 0.84, corner.y + 8.0))
  roof + [
    roof[3].moved(2.0, drop * 0.9),
    roof[2].moved(0.0, drop * 0.8),
    roof[1].moved(-4.0, drop + 3.0),
  ]
}

// How plainly the raw seam shows along the base of a hurried loaf, from 0 to 1.
pub fn seam(loaf: Loaf) -> F64 { risen(loaf, 80, 30) }

pub data Crust { hue: F64, saturation: F64, lightness: F64, thickness: F64, blisters: Int }

// A hurried crust is grey and a spent one is pale. The cold reddens, thickens and blisters it.
pub fn crust(loaf: Loaf) -> Crust {
  gold = risen(loaf, 10, 100) - 0.7 * risen(loaf, 125, 260)
  cold = ramp(F64(loaf.chill), 100.0, 600.0)
  Crust {
    hue: 40.0 - 5.0 * gold - 10.0 * cold,
    saturation: 22.0 + 42.0 * gold - 10.0 * cold * gold,
    lightness: 70.0 - 12.0 * gold - 19.0 * cold,
    thickness: 2.6 + 1.8 * cold,
    blisters: if loaf.chill < winter_chill { 0 } else { min(loaf.chill / 25, 40) },
  }
}
