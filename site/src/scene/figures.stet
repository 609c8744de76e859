// The people and animals of the lane. Each stands on its origin, and faces right.
import ../drawing/geometry { Point }

pub table Pose | arm: Str                 | head_tilt: Int {
  idle         | "M0-36Q-3-27 2-21"       | 0
  holding      | "M0-36Q6-25 18-26"       | 6
  dreaming     | "M0-36Q6-25 18-26"       | -28
  dozing       | "M0-36Q1-24 10-21"       | 22
  arms_folded  | "M-1-36L0-26L11-29L3-32" | -22
}

// The stride runs from -1 to 1, and is 0 with the feet together.
pub view Baker(feet: Point, pose: Pose, stride: F64 = 0.0) {
  <g class="baker" transform="translate({feet.svg()})" stroke-width=".8">
    <Leg swing={-4.0 - 20.0 * stride}/>
    <Leg swing={4.0 + 20.0 * stride}/>
    <UpperBody pose={pose}/>
  </g>
}

// A baker with nothing to do sits on the origin, and dangles both legs below it.
pub view Idler(seat: Point, pose: Pose) {
  <g class="idler" transform="translate({seat.svg()})" stroke-width=".8">
    <path d="M0-7H11Q14-7 15-3L17 7L21 8V10L13 11L10 0H0Z" fill="#4f5560"/>
    <path d="M-7-6H8Q12-6 12-2L10 11L15 13V14H6V1H-7Z" fill="#4f5560"/>
    <g transform="translate(0 12)"><UpperBody pose={pose}/></g>
  </g>
}

view UpperBody(pose: Pose) {
  <path d="M-4-40Q-9-36-8-24L-8-16H9Q12-30 4-40Z" fill="#fbf6e6"/>
  <path d="M-8-27H9.5Q11-18 9-9H0Q1-18-1-27M-8-27l-4 3m4-3l-4-2" fill="#e9dcba"/>
  <g transform="rotate({pose.head_tilt} 0 -40)">
    <Head/>
    <path
      d="M-5-49V-55Q-11-57-7-62Q-4-65-1-63Q3-67 6-63Q12-59 5-55V-49ZM-1-50v-6M2-50v-6"
      fill="#fffdf4"
    />
  </g>
  <path d="M-4-40H5L2-35Z" fill="#9c3b26" stroke="none"/>
  <path d={pose.arm} stroke-width="5"/>
  <path d={pose.arm} stroke="#fbf6e6" stroke-width="3.4"/>
}

view Leg(swing: F64) {
  <path d="M-3-20H3L2-3L7-1V0H-2Z" fill="#4f5560" transform="rotate({swing.to_fixed(0)} 0 -20)"/>
}

view Head() {
  <path d="M-5-49Q-7-40 0-39Q5-39 5-43L8-44L5-49Z" fill="#e9bf9b"/>
  <path d="M2.5-46v.1" stroke-width="1.4"/>
}

pub view RoadMender(feet: Point, swing: F64) {
  <g class="mender" transform="translate({feet.svg()})" stroke-width=".8">
    <Leg swing={-14.0}/>
    <Leg swing={12.0}/>
    <path d="M-4-40Q-9-36-8-17H8Q10-32 4-40Z" fill="#8f9c6c"/>
    <Head/>
    <path d="M-6-48Q-5-55 3-53L10-48Z" fill="#6b5a45"/>
    <g transform="rotate({(35.0 * swing).to_fixed(0)} 0 -34)">
      <path class="wood" d="M0-35H30v2H0Z"/>
      <path d="M25-46Q37-34 25-22Q31-34 25-46Z" fill="#b9c0c2"/>
      <path d="M-1-36H13v4H-1Z" fill="#8f9c6c"/>
    </g>
  </g>
}

pub view Cat(feet: Point) {
  <g transform="translate({feet.svg()})">
    <path d="M-7 0Q-9-12 0-16L-1-26L3-23H6L10-26V-18Q9-15 7-14Q8-6 6 0Z" fill="#2b2420"/>
    <path d="M-6-1Q-18-1-15-12" stroke="#2b2420" stroke-width="2.4"/>
    <path d="M3-19.5v.1M7.5-19.5v.1" stroke="#f6cf63" stroke-width="1.6"/>
  </g>
}

pub view Owl(feet: Point) {
  <g class="owl" transform="translate({feet.svg()})" stroke-width=".7">
    <path d="M-4 0Q-9-8-6-21L-2-18H2L6-21Q9-8 4 0Z" fill="#c2a56f"/>
    <path d="M-2.8-14v.1M2.8-14v.1" stroke="#fffaea" stroke-width="5"/>
    <path d="M-2.8-14v.1M2.8-14v.1M0-11v1" stroke-width="1.8"/>
  </g>
}

// A slip of paper that says why the baker below it has stopped.
pub view Aside(head: Point, words: Str) {
  live half = 4 * words.size + 8

  // It's centred, unless that would hang it over the hoist, whose label reaches to 67.
  live middle = max(0.0, F64(72 + @half) - head.x)

  <g class="aside" transform="translate({head.svg()})">
    <path
      d="M0 0l-5-7H{@middle - F64(@half)}v-23h{2 * @half}v23H5Z"
      fill="#f8f1de"
      stroke-width=".8"
    />
    <text x={@middle} y="-13" font-size="17" font-style="italic">{words}</text>
  </g>
}
