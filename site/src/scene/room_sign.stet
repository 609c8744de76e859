// The sign under the mixing room's window, which says how many trays there's room for.
import ../rules/settings { Room }

// It hangs below the plank and out over the lane, where no tray, label or aside ever comes.
pub view RoomSign(room: Room) {
  <g class="room-sign">
    <path d="M264 284H354M264 300Q268 286 284 284M294 284v6M346 284v6" stroke-width="1.6"/>
    <path d="M282 290H358V340H282Z" fill="#f8f1de"/>
    <path d="M285 293H355V337H285Z" stroke="#9c3b26"/>
    <text x="320" y="308" font-size="15" font-style="italic">"room for "</text>
    <text x="320" y="332" font-size="26" font-weight="600" style.fill="#9c3b26">{room}</text>
  </g>
}
