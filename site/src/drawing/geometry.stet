// Points, and the SVG paths that join them.

pub data Point { x: F64, y: F64 }

pub fn Point.new(x: F64, y: F64) -> Point { Point { x, y } }

pub fn Point.moved(self, dx: F64, dy: F64) -> Point { Point(@x + dx, @y + dy) }

pub fn Point.toward(self, other: Point, share: F64) -> Point {
  Point(blend(@x, other.x, share), blend(@y, other.y, share))
}

pub fn Point.distance(self, other: Point) -> F64 { (other.x - @x).hypot(other.y - @y) }

pub fn Point.svg(self) -> Text { "{@x.to_fixed(1)} {@y.to_fixed(1)}" }

pub fn blend(from: F64, to: F64, share: F64) -> F64 { from + (to - from) * share }

// How far a value has come from one mark to another, from 0 before the first to 1 past the second.
pub fn ramp(value: F64, from: F64, to: F64) -> F64 {
  ((value - from) / (to - from)).clamp(0.0, 1.0)
}

// A number from 0 to 1 that looks random, but is always the same for the same index.
pub fn wobble(index: Int) -> F64 { fraction((F64(index) * 12.9898 + 1.0).sin() * 437.585) }

// Points that cover the unit square evenly, however many are taken, without falling into rows.
pub fn scatter(index: Int) -> Point {
  Point(
    fraction(F64(index) * 0.754878 + wobble(index + 500) * 0.05),
    fraction(F64(index) * 0.569840 + wobble(index + 900) * 0.05),
  )
}

pub fn fraction(value: F64) -> F64 { value - value.floor() }

// The point that's this share of the way along a line with corners.
pub fn partway(line: [Point], share: F64) -> Point {
  lengths = List.filled_by(line.size - 1, i => line[i].distance(line[i + 1]))
  var left = share * lengths.sum()
  for i, length in lengths {
    if left < length { return line[i].toward(line[i + 1], left / length) }
    left -= length
  }

  line[line.size - 1]
}

// A closed curve that passes smoothly through every point.
pub fn smooth_loop(points: [Point]) -> Text {
  count = points.size
  var path = "M{points[0].svg()}"
  for i, from in points {
    (before, to, after) =
      (points[(i + count - 1) % count], points[(i + 1) % count], points[(i + 2) % count])
    reach = from.distance(to) / 3.0
    path.add(
      "C{along(from, before, to, reach).svg()} {along(to, after, from, reach).svg()} {to.svg()}"
    )
  }

  path + "Z"
}

// Steps from a point, in the direction that leads from its one neighbour to its other.
fn along(point: Point, behind: Point, ahead: Point, reach: F64) -> Point {
  share = reach / behind.distance(ahead)
  point.moved((ahead.x - behind.x) * share, (ahead.y - behind.y) * share)
}

pub fn oval(centre: Point, x_radius: F64, y_radius: F64) -> Text {
  (left, right) = (centre.moved(-x_radius, 0.0).svg(), centre.moved(x_radius, 0.0).svg())
  radii = Point(x_radius, y_radius).svg()
  "M{left}A{radii} 0 0 0 {right}A{radii} 0 0 0 {left}Z"
}

// How far a point is inside a polygon, which is 0 if it's outside.
pub fn depth_inside(point: Point, corners: [Point]) -> F64 {
  var nearest = point.distance(corners[0]), is_inside = false
  for i, from in corners {
    to = corners[(i + 1) % corners.size]
    nearest = min(nearest, distance_to_edge(point, from, to))
    is_level = (from.y > point.y) != (to.y > point.y)
    if is_level and point.x < blend(from.x, to.x, ramp(point.y, from.y, to.y)) {
      is_inside = not is_inside
    }
  }

  if is_inside { nearest } else { 0.0 }
}

pub fn distance_to_edge(point: Point, from: Point, to: Point) -> F64 {
  (dx, dy) = (to.x - from.x, to.y - from.y)
  share = ramp((point.x - from.x) * dx + (point.y - from.y) * dy, 0.0, dx * dx + dy * dy)
  point.distance(from.toward(to, share))
}
