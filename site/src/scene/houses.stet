// The two houses, with their fronts cut away.
import ./hatching { Wash }

pub view Houses(is_dug_up: Bool) {
  <House is_dug_up={is_dug_up}/>
  <g transform="translate(800 0) scale(-1 1)"><House is_dug_up={is_dug_up}/></g>
  <MixingRoom/>
  <Bakehouse/>
}

// The window stands open while the lane is up, and the door does once it's mended.
view House(is_dug_up: Bool) {
  <path class="room" d="M14 146H262V430H14Z" fill="#f6e5b9"/>
  <path d="M22 300H254V430H22Z" fill="url(#boards)" opacity=".45"/>
  <path d="M22 148H254V158H22ZM22 300H254V308H22Z" fill="url(#slanted)" stroke="none"/>
  <Wash
    d="M12 146H22V430H12ZM252 146H264V190H252ZM252 274H264V352H252Z"
    tint="#cf9a78"
    texture="url(#bricks)"
  />
  <Wash d="M2 148L44 78H226L276 148Z" tint="#b4775c" texture="url(#tiles)"/>
  <path
    class="wood"
    d="M22 290H252V300H22ZM0 144H278V150H0ZM246 274H270V279H246ZM40 74H230V79H40Z"
  />
  if is_dug_up {
    <path
      d="M264 190L286 184V258L264 266ZM275 187V262M264 228L286 221"
      fill="#c9d8d4"
      fill-opacity=".6"
    />
    <path d="M255 352H261V430H255Z" fill="#6f8a6a"/>
  } else {
    <path d="M255 190H261V274H255ZM255 232H261" fill="#c9d8d4"/>
    <Wash d="M264 352L290 358V424L264 430Z" tint="#6f8a6a" texture="url(#boards)"/>
  }
}

view MixingRoom() {
  <Signboard x={138} words="MIXING ROOM"/>
  <Hoist x={41}/>
  <Pigeonholes left={64} pitch={30}/>
  <path class="wood bench" d="M140 398H186V403H140ZM144 403h4V430h-4zM178 403h4V430h-4z"/>
  <path class="wood" d="M186 336H246V339H186Z"/>
  <path
    d="M192 336q-3-14 4-17l-2-4h10l-2 4q7 3 4 17zM211 336q-3-12 4-15l-2-4h9l-2 4q7 3 4 15z"
    fill="#fbf6e6"
    stroke-width=".8"
  />
  <path d="M230 336q-2-8 2-11v-3h7v3q4 3 2 11z" fill="#9dbcc4" stroke-width=".8"/>
  <Lamp x={163}/>
}

view Bakehouse() {
  <Signboard x={690} words="OVENS"/>
  <Hoist x={572}/>
  <Pigeonholes left={620} pitch={26}/>
  <Wash d="M592 52H615V340H592ZM588 44H619V53H588Z" tint="#d98f5f" texture="url(#bricks)"/>
  <Wash d="M592 430V340Q660 296 728 340V430Z" tint="#c9805a" texture="url(#bricks)"/>
  <path d="M616 410V360Q660 326 704 360V410Z" fill="#e9d3a6"/>
  <path class="oven" d="M622 406V363Q660 334 698 363V406Z" fill="#6b2c1a"/>
  <path d="M622 379H698" stroke="#e8ab55"/>

  // These lead from the hoist to the oven's mouth, and past the flue to the shelves.
  <path class="wood ledge" d="M585 404H622V409H585Z"/>
  <path class="wood ledge" d="M585 282H620V286H585Z"/>
  <path d="M634 414H686V430H634Z" fill="#33261a"/>
  <path
    d="M638 429q0-8 5-11q0 6 4 7q0-7 6-9q-1 7 5 9q1-6 6-8q-1 6 4 8q1-7 6-8q0 6 8 12z"
    fill="#f0b04a"
    stroke="none"
  />
  <path d="M600 40q-8-12 6-17t22-11t30-4M608 40q2-8 14-9t24-9t34-5" stroke="#f3ead2" opacity=".7"/>
  <Lamp x={752}/>
}

view Signboard(x: Int, words: Str) {
  <rect
    x={x - 6 * words.size - 10}
    y="102"
    width={12 * words.size + 20}
    height="24"
    fill="#f8f1de"
  />
  <text x={x} y="119" font-size="15" letter-spacing="2">{words}</text>
}

view Hoist(x: Int) {
  <path class="hatch" d="M{x - 16} 290h32v10h-32z" fill="#f6e5b9" stroke-width=".5"/>
  <path
    class="ropes"
    d="M{x - 13} 170V428M{x + 13} 170V428"
    stroke-width=".8"
    stroke-dasharray="3 1.5"
  />
  <circle class="wood" cx={x} cy="170" r="13"/>
  <path class="fine" d="M{x} 150V183M{x - 13} 170h26M{x - 9} 161l18 18M{x + 9} 161l-18 18"/>
}

// Four shelves of six, so that every tray has a place of its own.
view Pigeonholes(left: Int, pitch: Int) {
  <rect
    class="pigeonholes"
    x={left}
    y="158"
    width={6 * pitch}
    height="126"
    fill="#d8c497"
    stroke="none"
  />
  for column in 0..=6 { <path class="fine" d="M{left + column * pitch} 158V290"/> }
  for shelf in 0..4 {
    <rect class="wood" x={left} y={186 + 32 * shelf} width={6 * pitch} height="3"/>
  }
}

view Lamp(x: Int) {
  <circle cx={x} cy="324" r="17" fill="#fff7d6" stroke="none" opacity=".8"/>
  <circle cx={x} cy="322" r="4" fill="#f6cf63" stroke-width=".6"/>
  <path d="M{x} 300v13l-9 7h18l-9-7" fill="#6f8a6a" stroke-width=".8"/>
}
