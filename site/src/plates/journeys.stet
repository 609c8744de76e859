// Plate II, which has a ribbon for each tray that thickens as its dough rises, above a chart of
// the queue.
import ../drawing/geometry { Point, ramp }
import ../rules/dough { ready_rise }
import ../rules/hesitations { Hesitation }
import ../rules/journey { Journey, Stay }
import ../rules/night { Night }
import ../rules/places { Place, route }
import ../rules/queue { Batch }
import ../state/clock
import ../state/specimen
import ../words { average_wait, hour_name, time_of_day }
import ./loaf { WholeLoaf }
import ./plate { Plate }
import ./queue_chart { QueueChart }

// The hours run across this part of the chart.
const left = 22.0
const width = 408.0

// The lines of the hours and of the clock run down through both charts, as far as this.
const foot = 373

pub view JourneysPlate(night: Night) {
  <Plate numeral="II" title="The Trays on Passage">
    <Chart night={night}/>
    <Legend night={night}/>
    <p class="waits">
      <span>"Average wait " <b>{average_wait(night)}</b></span>
      <span>"Longest " <b>"{night.longest_wait()} min"</b></span>
      // A rest isn't spent in the queue, so it's given apart from the waits.
      approach = route(night.settings).approach
      if approach.place == :rack { <span>"Rest " <b>"{approach.minutes} min"</b></span> }
    </p>
    <p class="totals">
      <span>"Last loaf " <b class="time-of-night">{time_of_day(night.last_baked())}</b></span>
      if night.total_held() > 0 { <span>"Held off " <b>"{night.total_held()} min"</b></span> }
    </p>
    <div class="footnote" role="status">
      turns = night.unready_turns()
      if turns > 0 {
        <p class="unready">
          "No tray was ready at {turns} of the {night.journeys.size} turns, so the oldest went."
        </p>
      }
    </div>
  </Plate>
}

view Chart(night: Night) {
  live scale = width / F64(night.length())

  <svg class="engraving chart" viewBox="0 0 478 382" role="group">
    <g role="img" aria-label="Each tray’s journey through the hours">
      for minute in 0..=night.length() by 60 {
        x = left + F64(minute) * @scale
        <path class="hour-line" d="M{x} 16V{foot}"/>
        <text class="hour" x={x} y="11">{hour_name(minute)}</text>
      }
      for journey in night.as_mixed() key journey.number() {
        <Ribbon journey={journey} tick={tick_for(night, journey)} scale={@scale}/>
      }
    </g>
    <g transform="translate({left} {foot})"><QueueChart night={night} scale={@scale}/></g>
    <path
      class="now"
      d="M0 {foot}V19l-3-5h6l-3 5"
      transform="translate({(left + clock.now * @scale).to_fixed(1)})"
    />
  </svg>
}

// Touching a ribbon is a shortcut for the pointer. The keyboard has the buttons on Plate III.
view Ribbon(journey: Journey, tick: Int?, scale: F64) {
  <g
    class="ribbon"
    role="presentation"
    class.picked={journey.number() == specimen.number}
    on.click={specimen.touch(journey)}
    data-tray={journey.number()}
    transform="translate({left} {11 + 12 * journey.number()})"
  >
    <rect class="backing" x="-21" y="-6" width="458" height="12"/>
    <text class="tray-number" x="-6" y="3.5">{journey.number()}</text>
    <Hold batch={journey.tray.batch} scale={scale}/>
    for stay in journey.stays.filter(is_charted) key stay.place {
      <path class="stay tint-{stay.place.name}" d={band(journey, stay, scale)}/>
      <Pause
        hesitation={journey.hesitation_in(stay.place)}
        x={F64(stay.from + stay.until) / 2.0 * scale}
      />
    }
    if tick is some(minute) {
      <path class="ready" d="M{(F64(minute) * scale).to_fixed(1)} -5v10"/>
    }
    <g transform="translate({F64(journey.baked()) * scale + 13.0} 5) scale(.15)">
      <WholeLoaf loaf={journey.loaf}/>
    </g>
  </g>
}

// There's no dough yet, so a hold is a row of bare strokes and not a tinted band.
view Hold(batch: Batch, scale: F64) {
  if batch.held > 0 {
    (from, until) = (F64(batch.begun - batch.held) * scale, F64(batch.begun) * scale)
    <path class="hold" d="M{from.to_fixed(1)} 0H{until.to_fixed(1)}"/>
  }
}

view Pause(hesitation: Hesitation, x: F64) {
  if hesitation != :steady {
    <circle class="pause" cx={x} r={1.3 + 0.25 * F64(hesitation.minutes)}>
      <title>{hesitation.cause}</title>
    </circle>
  }
}

view Legend(night: Night) {
  live visited =
    night.journeys.flat_map(journey => journey.stays.filter(is_charted)).map(stay => stay.place)

  <ul class="legend">
    if night.total_held() > 0 { <li><i class="swatch strokes"></i>"held off"</li> }
    for place in Place.all.filter(place => @visited.has(place)) {
      <li><i class="swatch tint-{place.name}"></i>{place.name}</li>
    }
    <li><i class="swatch dot"></i>"a hesitation"</li>
    if night.journeys.any(journey => tick_for(night, journey) is not none) {
      <li><i class="swatch tick"></i>"ready, at {ready_rise}%"</li>
    }
  </ul>
}

// Readiness is marked only when the bakers go by it.
fn tick_for(night: Night, journey: Journey) -> Int? {
  if night.settings.order == :ready_first { night.ready_at(journey) } else { none }
}

fn is_charted(stay: Stay) -> Bool { stay.minutes() > 0 and stay.place is not :stack | :shelf }

fn band(journey: Journey, stay: Stay, scale: F64) -> Text {
  start = Point(F64(stay.from) * scale, half_thickness(journey, stay.from))
  end = Point(F64(stay.until) * scale, half_thickness(journey, stay.until))
  "M{start.svg()}L{end.svg()}L{Point(end.x, -end.y).svg()}L{Point(start.x, -start.y).svg()}Z"
}

fn half_thickness(journey: Journey, minute: Int) -> F64 {
  1.2 + 4.8 * ramp(F64(journey.dough_at(minute).rise()), 0.0, 200.0)
}
