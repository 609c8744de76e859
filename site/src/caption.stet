// The caption that's open, with its figures and the way to the next.
import ./chapters { Chapter, explanation, suggestion }
import ./rules/night { Night }
import ./rules/remarks { remark_on }
import ./rules/settings { Lane, Order, Settings }
import ./state/bakery
import ./state/reading
import ./words { average_wait }

pub view Caption() {
  <section class="caption" aria-label="Caption">
    <div class="passage" aria-live="polite">
      <h2>
        {reading.chapter.title}<small>" {Int(reading.chapter) + 1} of {Chapter.all.size}"</small>
      </h2>
      for paragraph in reading.chapter.prose().split_text("\n\n").list() { <p>{paragraph}</p> }
    </div>
    <Evidence chapter={reading.chapter} settings={bakery.settings}/>
    <p class="suggestion" tabindex="-1">
      if reading.has_strayed {
        "The plates now show a night of your own. "
        <button class="plain" on.click={reading.set_back()}>"Return to the caption’s night"</button>
      } else {
        {suggestion(reading.chapter)}
      }
    </p>
    <div class="turning">
      <button disabled={reading.chapter == :dug_up} on.click={turn_back()}>"Back"</button>
      <button id="onward" class="primary" on.click={reading.turn(1)}>
        {reading.chapter.onward}<span aria-hidden="true">"→"</span>
      </button>
    </div>
  </section>
}

// On the first page Back is disabled, so it can't keep the focus.
fn turn_back() {
  reading.turn(-1)
  if reading.chapter == :dug_up { Window.focus("onward") }
}

// Each surprise is worked out afresh from the sliders, so that a doubter can try to undo it.
view Evidence(chapter: Chapter, settings: Settings) {
  if chapter == :newest {
    <Comparison>
      for order in Order.all {
        <Outcome label={order.label} night={Night(Settings { ..settings, order })}/>
      }
    </Comparison>
    <div class="under-table">
      if remark_on(settings) is some(remark) { <p class="remark">{explanation(remark)}</p> }
    </div>
  } else if chapter == :reopened {
    <Comparison>
      for lane in [Lane.dug_up, Lane.reopened] {
        <Outcome label={lane.label} night={Night(Settings { ..settings, lane })}/>
      }
    </Comparison>
  }
}

view Comparison(children: view()) {
  <table class="comparison">
    <thead><tr><td></td><th>"Average wait"</th><th>"Good"</th><th>"Monsters"</th></tr></thead>
    <tbody>children()</tbody>
  </table>
}

view Outcome(label: Str, night: Night) {
  <tr>
    <th scope="row">{label}</th>
    <td>{average_wait(night)}</td>
    <td>{night.count(:good)}</td>
    <td>{night.count(:monster)}</td>
  </tr>
}
