// The engraving of one loaf, cut across and perched on a branch as a bird would be.
import ../drawing/anatomy { cavern, crust, holes, outline, seam }
import ../drawing/geometry { Point, oval, scatter, smooth_loop, wobble }
import ../rules/dough { Loaf }

// The body is drawn as copies of the cut face, each a little further off than the last.
const contours = 14

pub view PerchedLoaf(loaf: Loaf) {
  <svg class="engraving perched" viewBox="-70 -94 160 116" aria-hidden="true">
    <Branch/>
    <CutLoaf loaf={loaf}/>
  </svg>
}

// A loaf that's seen from far off, and hasn't been cut.
pub view WholeLoaf(loaf: Loaf) {
  live skin = crust(loaf)

  <path
    class="whole"
    d={smooth_loop(outline(loaf))}
    fill="hsl({@skin.hue} {@skin.saturation}% {@skin.lightness}%)"
  />
}

view Branch() {
  <path class="wood" d="M-70 3Q-40-2-4 0T56 0Q72 1 90 3V7Q70 5 56 5T-4 6T-70 7Z"/>
  <path class="fine" d="M-58 4l18-1M-24 3h26M20 4l22-1M62 3l16 1M44 5q6 7 15 8M-44 5q-3 4-8 6"/>
  <path
    class="leaf"
    d="M58 13q9-7 20 1q-10 7-20-1zM50 10q-1 9-11 11q0-9 11-11zM-51 10q-9-2-15 7q10 2 15-7z"
  />
}

view CutLoaf(loaf: Loaf) {
  live face = smooth_loop(outline(loaf))
  live skin = crust(loaf)

  <g class="loaf" style.color="hsl({@skin.hue} {@skin.saturation}% {@skin.lightness}%)">
    for step in reverse 1..=contours {
      <path class="edge" d={@face} transform={recession(step)}/>
    }
    for step in reverse 1..=contours {
      <path class="contour" d={@face} transform={recession(step)} stroke-dashoffset={step * 23}/>
    }
    <path class="blisters" d={blisters(outline(loaf), @skin.blisters)}/>
    <path class="rim" d={@face} stroke-width={@skin.thickness + 1.8}/>
    <path class="face" d={@face} stroke-width={@skin.thickness}/>
    <path class="seam" d="M-25-4.5Q0-7 28-6" opacity={seam(loaf)}/>
    <Crumb loaf={loaf}/>
  </g>
}

view Crumb(loaf: Loaf) {
  <path
    class="holes"
    d={holes(loaf).map(hole => oval(hole.centre, hole.width, hole.height)).join("")}
  />
  if cavern(loaf) is some(cave) { <path class="cavern" d={smooth_loop(cave)}/> }
}

// Where the middle of the base is at a depth from 0 to 1, and how much smaller the loaf is there.
fn receded(depth: F64) -> (Point, F64) {
  (Point(40.0 * depth, -19.0 * depth), 1.0 - 0.12 * depth - 0.26 * depth.pow(4.0))
}

fn recession(step: Int) -> Text {
  (base, scale) = receded(F64(step) / F64(contours))
  "translate({base.svg()}) scale({scale.to_fixed(3)})"
}

// Blisters are scattered over the right shoulder, which is the one that shows.
fn blisters(face: [Point], count: Int) -> Text {
  var path = ""
  for i in 0..count {
    (base, scale) = receded(0.15 + 0.6 * scatter(i).y)
    spot = face[7 + i % 4].toward(face[8 + i % 4], scatter(i).x)
    radius = 0.8 + wobble(i)
    path.add(oval(base.moved(spot.x * scale, spot.y * scale + 1.0), radius, radius))
  }

  path
}
