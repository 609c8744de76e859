// Plate I, which shows the lane at one minute of the night.
import ../rules/night { Night }
import ../scene/crew { Crew }
import ../scene/frost { Haze, Snow }
import ../scene/ground { Ground }
import ../scene/hatching { Hatching }
import ../scene/houses { Houses }
import ../scene/room_sign { RoomSign }
import ../scene/sky { Sky }
import ../scene/trail { Trail }
import ../scene/trays { Trays }
import ../state/clock
import ../state/specimen
import ./plate { Plate }
import ./timepiece { Timepiece }

pub view LanePlate(night: Night) {
  live is_dug_up = night.settings.lane == :dug_up

  <Plate numeral="I" title="The Lane, and Its Inhabitants">
    <svg
      class="engraving scene"
      viewBox="0 0 800 490"
      role="img"
      aria-label="The lane between the mixing room and the ovens"
    >
      <Hatching/>
      <Sky minute={clock.minute}/>
      <Haze air={night.settings.night_air()}/>
      <Ground is_dug_up={@is_dug_up}/>
      <Houses is_dug_up={@is_dug_up}/>
      <Snow air={night.settings.night_air()}/>
      if night.settings.room_in_use() is some(room) { <RoomSign room={room}/> }
      <Crew night={night}/>
      <Trays night={night}/>
      if specimen.journey is some(journey) { <Trail journey={journey}/> }
    </svg>
    <Timepiece length={night.length()}/>
  </Plate>
}
