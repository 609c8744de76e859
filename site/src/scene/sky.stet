// What's behind the lane: the sky, the town, and the church clock that tells the plate's time.
import ../drawing/geometry { blend, oval, ramp, scatter, wobble, Point }
import ./hatching { Wash }

const stars = List.filled_by(70, star).join("")

fn star(index: Int) -> Text {
  radius = 0.6 + 1.1 * wobble(index).pow(2.0)
  oval(Point(800.0 * scatter(index).x, 280.0 * scatter(index).y), radius, radius)
}

pub view Sky(minute: Int) {
  // Day breaks between four and half past six.
  live dawn = ramp(F64(minute), 360.0, 510.0)

  <rect width="800" height="430" fill="#566b85" stroke="none"/>
  <path d={stars} fill="#f8f1de" stroke="none"/>
  <Moon crossed={ramp(F64(minute), 0.0, 510.0)}/>
  <rect class="dawn" width="800" height="430" fill="#f0d2ae" stroke="none" opacity={@dawn}/>
  <rect width="800" height="430" fill="url(#ruled)" stroke="none" opacity={1.0 - 0.6 * @dawn}/>
  <Town/>
  <ChurchClock minute={minute}/>
}

view Moon(crossed: F64) {
  <path
    d="M4-17A17 17 0 1 0 14 11A16 16 0 0 1 4-17Z"
    fill="#f8eec8"
    stroke-width=".7"
    transform="translate({blend(200.0, 570.0, crossed)} {52.0 - 110.0 * crossed * (1.0 - crossed)})"
  />
}

view Town() {
  <g stroke-width=".6">
    <Wash d="M370 96H430V430H370Z" tint="#8793a0" texture="url(#bricks)"/>
    <Wash d="M365 96L400 22L435 96Z" tint="#66727f" texture="url(#slanted)"/>
    <path d="M400 22V6M392 12h16l-4-3m4 3l-4 3" stroke-width="1.2"/>
    <Wash
      d="M262 430V330l30-24l14 11v-14h9v21l13 10l28-26l44 26l34-22l30 24l12-10v-16h9v9l17-14l36 28V430Z"
      tint="#76818e"
      texture="url(#slanted)"
    />
    <path d="M288 326h8v11h-8zM498 328h8v11h-8z" fill="#f0d58a"/>
  </g>
}

view ChurchClock(minute: Int) {
  <g transform="translate(400 126)">
    <circle r="23" fill="#f8f1de"/>
    for hour in 0..12 { <path d="M0-20v3" transform="rotate({30 * hour})"/> }
    <path
      class="hour-hand"
      d="M0 2V-11"
      stroke-width="2.6"
      transform="rotate({(300 + minute / 2) % 360})"
    />
    <path
      class="minute-hand"
      d="M0 3V-17"
      stroke-width="1.4"
      transform="rotate({minute % 60 * 6})"
    />
  </g>
}
