// Who is at work on Plate I, and what they're doing at this minute.
import ../drawing/geometry { Point, blend, ramp }
import ../drawing/motion { Job, carrier_at, job_in }
import ../rules/night { Night }
import ../rules/places { route }
import ../state/clock
import ./figures { Aside, Baker, Cat, Idler, Owl, Pose, RoadMender }

pub view Crew(night: Night) {
  live way = route(night.settings)
  live mixing = job_in(night, :mixer, clock.now)
  live crossing = job_in(night, @way.crossing.place, clock.now)

  <Mixer job={@mixing} is_holding_off={night.is_holding_off(clock.minute)}/>
  if @way.crossing.place == :plank {
    <PlankCrew hands={night.settings.hands} opens={@way.opens} job={@crossing}/>
  } else {
    <Carriers hands={1} from={Point(239.0, 429.0)} to={Point(533.0, 429.0)} job={@crossing}/>
  }
  <g transform="translate(756 0) scale(-1 1)"><Baker feet={Point(0.0, 430.0)} pose={:holding}/></g>
  <path class="wood" d="M737 430V378q-6-3-5-22h12q1 19-5 22V430Z"/>
  <Idlers count={night.settings.idlers()}/>
  <Cat feet={Point(206.0, 74.0)}/>
  if @mixing?.hesitation == :owl or @crossing?.hesitation == :owl {
    <Owl feet={Point(738.0, 74.0)}/>
  }
}

view Mixer(job: Job?, is_holding_off: Bool) {
  live stir = ((job?.done else 0.0) * 25.0).sin()

  if is_holding_off {
    <HoldingOff/>
  } else {
    <Baker feet={Point(88.0, 430.0)} pose={pose_for(job)}/>
  }
  <path d="M{(114.0 + 6.0 * @stir).to_fixed(1)} 412L103 392" stroke="#7a5a36" stroke-width="2.4"/>
  if job is not none {
    <path d="M104 410q6-8 13-4q8-5 15 4z" fill="#fffaea" stroke-width=".7"/>
  }
  <path class="wood" d="M100 409H136Q135 424 126 427V430H110V427Q101 424 100 409ZM101 414H135"/>
  <Excuse job={job} head={Point(92.0, 352.0)}/>
}

// The mixer's baker turns away from the bowl, and looks up the hoist. The words are few, so that
// they end before the flag of a touched tray that's still in the stack.
view HoldingOff() {
  <g class="holding-off" transform="translate(80 0) scale(-1 1)">
    <Baker feet={Point(0.0, 430.0)} pose={:arms_folded}/>
  </g>
  <Aside head={Point(80.0, 352.0)} words="holding off"/>
}

// Until the plank can go out, the bakers stand about and watch the digging.
view PlankCrew(hands: Int, opens: Int, job: Job?) {
  live reach = blend(24.0, 312.0, ramp(clock.now, F64(opens - 4), F64(opens)))

  <rect class="wood plank" x="244" y="268" width={@reach} height="6"/>
  if clock.minute < opens {
    <RoadMender feet={Point(356.0, 482.0)} swing={(clock.now * 1.2).sin()}/>
    <RoadMender feet={Point(426.0, 482.0)} swing={(clock.now * 1.2).cos()}/>
    for hand in 0..hands {
      <g
        class="carrier"
        transform={if hand % 2 == 0 { "" } else { "translate(800 0) scale(-1 1)" }}
      >
        <Baker feet={Point(F64(318 - 20 * (hand / 2)), 430.0)} pose={:idle}/>
      </g>
    }
  } else {
    <Carriers hands={hands} from={Point(258.0, 268.0)} to={Point(539.0, 268.0)} job={job}/>
  }
}

view Carriers(hands: Int, from: Point, to: Point, job: Job?) {
  for hand in 0..hands {
    carrier = carrier_at(hand, hands, job?.done else 0.0)
    feet = from.toward(to, carrier.across)
    held = if carrier.has_tray { job } else { none }
    <g class="carrier">
      <Baker
        feet={feet}
        pose={pose_for(held)}
        stride={if job is none { 0.0 } else { (feet.x / 5.0).sin() }}
      />
    </g>
  }
  <Excuse job={job} head={from.toward(to, 0.375).moved(0.0, -69.0)}/>
}

// The spare bakers sit along the two roofs, where they're in nobody's way.
const idlers_seats = [166.0, 648.0, 118.0, 696.0, 70.0]

view Idlers(count: Int) {
  for i in 0..count {
    <Idler seat={Point(idlers_seats[i], 74.0)} pose={if i % 3 == 0 { :dozing } else { :idle }}/>
  }
}

// A sneeze is over too soon to be read, so the words hang in the air until the job is done.
view Excuse(job: Job?, head: Point) {
  if job is some(work) and work.hesitation != :steady and work.done >= 0.5 {
    <g opacity={ramp(work.done, 1.0, 0.75)}><Aside head={head} words={work.hesitation.cause}/></g>
  }
}

fn pose_for(job: Job?) -> Pose {
  work = job else return :idle
  if work.is_paused { :dreaming } else { :holding }
}
