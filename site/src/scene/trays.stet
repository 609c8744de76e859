// The trays on Plate I. All of them are drawn at every minute, even those that are still empty.
import ../drawing/geometry { ramp }
import ../drawing/motion { position }
import ../plates/loaf { WholeLoaf }
import ../rules/dough { Loaf }
import ../rules/journey { Journey }
import ../rules/night { Night }
import ../state/clock
import ../state/specimen

pub view Trays(night: Night) {
  for journey in night.as_mixed() key journey.number() { <TrayInLane journey={journey}/> }
}

// Touching a tray is a shortcut for the pointer. The keyboard has the buttons on Plate III.
view TrayInLane(journey: Journey) {
  live place = journey.stay_at(clock.minute).place

  <g
    class="tray"
    role="presentation"
    data-tray={journey.number()}
    data-place={@place.name}
    cursor="pointer"
    on.click={specimen.touch(journey)}
    transform="translate({position(journey, clock.now).svg()})"
  >
    // The dough is still raw during the minute in which it's lifted into the oven.
    if clock.minute > journey.tray.turn.loaded {
      <g transform="scale(.25 .28)"><WholeLoaf loaf={journey.loaf}/></g>
    } else if clock.minute >= journey.tray.batch.mixed {
      <path class="dough" d={dome(journey.dough_at(clock.minute))} fill="#fffaea"/>
    }
    <path d="M-13-1l2 4h22l2-4z" fill="#8b9496" stroke-width=".7"/>
  </g>
}

// Raw dough swells upward at first, and then spills over the sides of its tray.
fn dome(dough: Loaf) -> Text {
  height = (7.0 + 24.0 * ramp(F64(dough.rise()), 0.0, 160.0)).to_fixed(1)
  spread = (7.0 + 26.0 * ramp(F64(dough.rise()), 0.0, 260.0)).to_fixed(1)
  "M-9 0C-{spread}-{height} {spread}-{height} 9 0Z"
}
