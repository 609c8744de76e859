// The lane itself, seen in section.
import ./hatching { Wash }

pub view Ground(is_dug_up: Bool) {
  <Wash d="M0 430H800V490H0Z" tint="#c4a97c" texture="url(#gravel)"/>
  <g class="cobbles">
    for x in 264..536 by 16 {
      <rect x={x} y="430" width="16" height="9" rx="4" fill="#b3b0a0" stroke-width=".8"/>
    }
  </g>
  <Wash d="M12 430H264V440H12ZM536 430H788V440H536Z" tint="#b9ab8c" texture="url(#slanted)"/>
  if is_dug_up { <Trench/> }
  <circle cx="400" cy="473" r="9" fill="#7d8a8c"/>
  <circle cx="400" cy="473" r="5.5" fill="#33261a"/>
}

view Trench() {
  <g class="trench">
    <Wash
      d="M326 429l6 22l7 9l4 22q57 5 114 0l5-20l7-12l5-21z"
      tint="#6e5940"
      texture="url(#slanted)"
    />
    <Wash
      d="M330 429q14-20 30-22q12-8 24 4q18 2 28 8q18-18 34-10q14 4 24 20z"
      tint="#a88c60"
      texture="url(#gravel)"
    />
    <path class="wood" d="M368 364h4v43h-4zM428 364h4v45h-4z"/>
    <path d="M356 350H444V372H356Z" fill="#f8f1de"/>
    <path d="M359 353H441V369H359Z" stroke="#9c3b26"/>
    <text x="400" y="366" font-size="13" letter-spacing="1.5">"ROAD UP"</text>
    <circle cx="400" cy="386" r="14" fill="#f0b04a" stroke="none" opacity=".4"/>
    <path d="M400 372v5l-5 4v11h10v-11l-5-4M395 381h10" fill="#d4552f" stroke-width=".8"/>
  </g>
}
