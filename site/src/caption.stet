// The caption that's open, with its figures and the way to the next.
import ./chapters { Chapter, advised_room, explanation, suggestion }
import ./rules/night { Night }
import ./rules/remarks { remark_on }
import ./rules/settings { Lane, Order, Settings }
import ./state/bakery
import ./state/reading
import ./words { average_wait, time_of_day }

pub view Caption() {
  <section class="caption" aria-label="Caption">
    <div class="passage" aria-live="polite">
      <h2>
        {reading.chapter.title}<small>" {Int(reading.chapter) + 1} of {Chapter.all.size}"</small>
      </h2>
      for paragraph in reading.chapter.prose().split_text("\n\n").list() { <p>{paragraph}</p> }
    </div>
    <Evidence chapter={reading.chapter} settings={bakery.settings}/>
    <p class="suggestion" tabindex="-1">
      if reading.has_strayed {
        "The plates now show a night of your own. "
        <button class="plain" on.click={reading.set_back()}>"Return to the caption’s night"</button>
      } else {
        {suggestion(reading.chapter)}
      }
    </p>
    <div class="turning">
      <button disabled={reading.chapter == :dug_up} on.click={turn_back()}>"Back"</button>
      <button id="onward" class="primary" on.click={reading.turn(1)}>
        {reading.chapter.onward}<span aria-hidden="true">"→"</span>
      </button>
    </div>
  </section>
}

// On the first page Back is disabled, so it can't keep the focus.
fn turn_back() {
  reading.turn(-1)
  if reading.chapter == :dug_up { Window.focus("onward") }
}

// Each surprise is worked out afresh from the sliders, so that a doubter can try to undo it.
view Evidence(chapter: Chapter, settings: Settings) {
  if chapter == :newest {
    <Comparison>
      for order in [Order.oldest_first, Order.newest_first] {
        <Outcome label={order.label} night={Night(Settings { ..settings, order })}/>
      }
    </Comparison>
    <div class="under-table">
      if remark_on(settings) is some(remark) { <p class="remark">{explanation(remark)}</p> }
    </div>
  } else if chapter == :reopened {
    <Comparison>
      for lane in [Lane.dug_up, Lane.reopened] {
        <Outcome label={lane.label} night={Night(Settings { ..settings, lane })}/>
      }
    </Comparison>
  } else if chapter == :limited {
    room = settings.room else advised_room
    <Comparison has_last_loaf={true}>
      <Outcome
        label="No limit"
        night={Night(Settings { ..settings, room: none })}
        has_last_loaf={true}
      />
      <Outcome
        label="Room for {room}"
        night={Night(Settings { ..settings, room })}
        has_last_loaf={true}
      />
    </Comparison>
  }
}

view Comparison(children: view(), has_last_loaf: Bool = false) {
  <table class="comparison" class.crowded={has_last_loaf}>
    <thead>
      <tr>
        <td></td>
        <th>"Average wait"</th>
        <th>"Good"</th>
        <th>"Monsters"</th>
        if has_last_loaf { <th>"Last loaf"</th> }
      </tr>
    </thead>
    <tbody>children()</tbody>
  </table>
}

view Outcome(label: Str, night: Night, has_last_loaf: Bool = false) {
  <tr>
    <th scope="row">{label}</th>
    <td>{average_wait(night)}</td>
    <td>{night.count(:good)}</td>
    <td>{night.count(:monster)}</td>
    if has_last_loaf {
      <td class="time-of-night">{time_of_day(night.last_baked())}</td>
    }
  </tr>
}
