// The sliders and switches that set up a night.
import ./plates/loaf { WholeLoaf }
import ./rules/settings { Lane, Order, Room, Seed, Settings }
import ./state/bakery
import ./state/reading
import ./words { bakers, degrees, room_by_the_window }

pub view Controls() {
  <section class="controls" aria-label="Tonight’s arrangements">
    <Sliders settings={bakery.settings} on.arrange={bakery.arrange(value)}/>
    <Switches settings={bakery.settings} on.arrange={bakery.arrange(value)}/>
    <SeedField settings={bakery.settings} on.arrange={bakery.arrange(value)}/>
  </section>
}

// The slider's last stop is one past the greatest room, and stands for no limit.
const no_limit = 13

view Sliders(settings: Settings, on.arrange: Settings) {
  <div class="sliders">
    <Shelf/>
    // A brisker pace is fewer minutes, so they're negated to put it on the right.
    <Slider
      label="Pace of mixing"
      reading="{settings.pace} min a tray"
      low={-18}
      high={-8}
      at={-settings.pace}
      on.slide={on.arrange(Settings { ..settings, pace: -value })}
    />
    <Slider
      label="Number of hands"
      reading={bakers(settings)}
      low={1}
      high={6}
      at={settings.hands}
      on.slide={on.arrange(Settings { ..settings, hands: value })}
    />
    <Slider
      label="Chill of the night"
      reading={degrees(settings.night_air())}
      low={0}
      high={24}
      at={settings.chill}
      on.slide={on.arrange(Settings { ..settings, chill: value })}
    />
    <Slider
      label="Room by the window"
      reading={room_by_the_window(settings)}
      low={1}
      high={no_limit}
      at={settings.room else no_limit}
      on.slide={on.arrange(Settings { ..settings, room: Room.of(value) })}
    />
  </div>
}

// A phone can't show Plate III beside the sliders, so it gets this glimpse of the same loaves.
view Shelf() {
  <svg class="engraving shelf" viewBox="65 -90 3120 100" aria-hidden="true">
    for journey in bakery.tonight.as_mixed() key journey.number() {
      <g transform="translate({130 * journey.number()})"><WholeLoaf loaf={journey.loaf}/></g>
    }
  </svg>
}

view Slider(label: Str, reading: Str, low: Int, high: Int, at: Int, on.slide: Int) {
  <label class="slider">
    <span>{label}</span>
    <span class="reading">{reading}</span>
    <input
      type="range"
      aria-label={label}
      aria-valuetext={reading}
      min={low}
      max={high}
      value={at}
      on.input={on.slide(value)}
    />
  </label>
}

view Switches(settings: Settings, on.arrange: Settings) {
  <div class="choice" role="group" aria-label="Which tray is taken">
    <span>"Take"</span>
    for order in Order.all {
      <button
        aria-pressed={order == settings.order}
        on.click={on.arrange(Settings { ..settings, order })}
      >
        {order.label}
      </button>
    }
  </div>
  <div class="choice" role="group" aria-label="The state of the lane">
    <span>"Lane"</span>
    for lane in Lane.all {
      <button
        aria-pressed={lane == settings.lane}
        on.click={on.arrange(Settings { ..settings, lane })}
      >
        {lane.label}
      </button>
    }
  </div>
}

// What's being typed in the seed's field, and the seed from before the typing began.
data Draft { typed: Text, earlier: Seed }

// The night follows each key, since a finger can go on to a slider without leaving the field.
view SeedField(settings: Settings, on.arrange: Settings) {
  var draft: Draft? = none
  var is_refused = false

  fn enter(typed: Str) {
    earlier = @draft?.earlier else settings.seed
    seed = parse_seed(typed)
    @draft = Draft { typed, earlier }
    @is_refused = seed is none
    on.arrange(Settings { ..settings, seed: seed else earlier })
  }

  fn draw() {
    @draft = none
    bakery.draw_seed()
  }

  // A refusal stays to say why the field went back, but only until the reader moves on.
  task end_refusal {
    restart on settings, reading.chapter

    if @draft is none { @is_refused = false }
  }

  <div class="choice">
    <label for="seed">"Seed"</label>
    <input
      id="seed"
      inputmode="numeric"
      value={@draft?.typed else "{settings.seed}"}
      on.input={enter(value)}
      on.keydown.enter={@draft = none}
      on.blur={@draft = none}
    />
    <button on.click={draw()}>"Another night"</button>
  </div>
  if @is_refused {
    <p class="refusal" role="alert">"Seeds run from 1 to 999."</p>
  }
}

fn parse_seed(typed: Str) -> Seed? { Seed.of(try typed.trim().to_int()) }
