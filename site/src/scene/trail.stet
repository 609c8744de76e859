// The way that one tray took across Plate I, with a ring wherever its dough rose.
import ../drawing/geometry { Point, distance_to_edge }
import ../drawing/motion { position, track, way_in, way_out }
import ../rules/journey { Journey, Stay }
import ../state/clock
import ../words { duration }

pub view Trail(journey: Journey) {
  <g class="trail" stroke="#9c3b26" pointer-events="none">
    <path d={way(journey)} stroke="#f8f1de" stroke-width="4.5" opacity=".6"/>
    <path d={way(journey)} stroke-width="2.2" stroke-dasharray="1 5"/>
    for stay in journey.rising() key stay.place { <Ring journey={journey} stay={stay}/> }
    <g class="flag" transform="translate({position(journey, clock.now).svg()})">
      <path d="M0-24l-7-9a12 12 0 1 1 14 0z" fill="#9c3b26" stroke="#fffaea"/>
      <text y="-37" font-size="16" style.fill="#fffaea">{journey.number()}</text>
    </g>
  </g>
}

// An upstairs label begins no lower than this, or it would hang over the mixer's aside.
const lowest_label = 298.0

// The longer the stay, the wider the ring.
view Ring(journey: Journey, stay: Stay) {
  (start, end) = track(stay.place, journey.tray)
  centre = start.toward(end, 0.5).moved(0.0, -7.0)
  radius = 8.0 + 1.6 * F64(stay.minutes()).sqrt()
  drop = if centre.y < lowest_label { min(radius, lowest_label - centre.y) } else { radius }
  words = duration(stay.minutes())

  <g class="ring" transform="translate({centre.svg()})">
    <circle r={radius} fill="#f8f1de" fill-opacity=".25" stroke-width="2.2"/>
    <rect
      x={-4 * words.size - 6}
      y={drop}
      width={8 * words.size + 12}
      height="21"
      rx="3"
      fill="#9c3b26"
    />
    <text y={drop + 16.0} font-size="17" style.fill="#fffaea">{words}</text>
  </g>
}

fn way(journey: Journey) -> Text {
  stays = journey.stays.filter(stay => stay.place != :stack and stay.minutes() > 0)
  points =
    stays.flat_map(stay => way_in(stay.place, journey.tray) + way_out(stay.place, journey.tray))
  var path = "M{points[0].svg()}", drawn = List<(Point, Point)>()
  for i in 1..points.size {
    (from, to) = (points[i - 1], points[i])
    if from == to { continue }

    // Where a tray goes back the way it came, a second row of dots would fill in the first.
    is_retraced = [from.toward(to, 0.5), to].all(
      point => drawn.any(((start, end)) => distance_to_edge(point, start, end) < 2.0)
    )
    path.add("{if is_retraced { "M" } else { "L" }}{to.svg()}")
    drawn.push((from, to))
  }

  path
}
