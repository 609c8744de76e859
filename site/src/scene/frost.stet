// The chill of the night, which blues the air and at last brings snow and icicles.
import ../drawing/geometry { Point, oval, ramp, scatter, wobble }
import ../rules/dough { Celsius }

pub view Haze(air: Celsius) {
  <rect
    width="800"
    height="430"
    fill="#cfe6f2"
    stroke="none"
    opacity={0.3 * ramp(F64(air), 18.0, -6.0)}
  />
}

pub view Snow(air: Celsius) {
  if air <= 0 {
    <g class="snow" fill="#fcfcf6" stroke-width=".6">
      <SnowyRoof depth={1 - air}/>
      <g transform="translate(800 0) scale(-1 1)"><SnowyRoof depth={1 - air}/></g>
      <path d={List.filled_by(20 * (1 - air), flake).join("")} stroke="none"/>
    </g>
  }
}

view SnowyRoof(depth: Int) {
  <path d="M34 92L40 72Q135 {68 - depth} 230 72L238 92q-14 8-26 0t-30 1t-36-1t-38 1t-36-1t-38 0z"/>
  <path d={List.filled_by(28, i => icicle(i, depth)).join("")}/>
}

fn icicle(index: Int, depth: Int) -> Text {
  length = (3.0 + F64(2 + depth) * 1.6 * wobble(index)).to_fixed(1)
  "M{2 + 10 * index} 150l2 {length}l2-{length}z"
}

fn flake(index: Int) -> Text {
  radius = 0.9 + wobble(index)
  oval(Point(270.0 + 260.0 * scatter(index).y, 424.0 * scatter(index).x), radius, radius)
}
