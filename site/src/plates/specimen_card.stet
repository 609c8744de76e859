// A close look at one loaf, and at where it lingered.
import icons { Icon }
import ../field_notes { field_note }
import ../rules/journey { Journey, Stay }
import ../rules/species { identify }
import ../words { degrees, duration, time_of_day }
import ./loaf { PerchedLoaf }

pub view SpecimenCard(journey: Journey, on.close) {
  live species = identify(journey.loaf)

  <article class="specimen" aria-label="Loaf {journey.number()}" on.keydown.escape={on.close()}>
    <button id="card-close" class="close" aria-label="Put the loaf back" on.click={on.close()}>
      <Icon name={icons.x}/>
    </button>
    <div class="portrait"><PerchedLoaf loaf={journey.loaf}/></div>
    <header>
      <h3 id="card-name">"{journey.number()}. {@species.title}"</h3>
      <p class="note"><i>"{@species.latin}. "</i>{field_note(@species)}</p>
    </header>
    held = journey.tray.batch.held
    if held > 0 {
      <p class="held">"Held for {duration(held)} in the stack, still empty."</p>
    }
    <ol class="stays">
      for stay in journey.rising() key stay.place { <StayLine journey={journey} stay={stay}/> }
    </ol>
    <p class="outcome">
      "Mixed by "
      <span class="time-of-night">{time_of_day(journey.tray.batch.mixed)}</span>
      ", in the oven at "
      <span class="time-of-night">{time_of_day(journey.tray.turn.loaded)}</span>
      ", and risen to "
      <b>"{journey.loaf.rise()}%"</b>
      " of just enough."
    </p>
  </article>
}

view StayLine(journey: Journey, stay: Stay) {
  // Taking the difference of two totals makes the lines add up, however they're rounded.
  live gained = journey.dough_at(stay.until).rise() - journey.dough_at(stay.from).rise()

  <li class="tint-{stay.place.name}" class.longest={stay == journey.longest_stay()}>
    <span>
      "{duration(stay.minutes())} {stay.place.phrase}"
      if stay.warmth is some(warmth) { ", {degrees(warmth)} " }
    </span>
    <span>"+{@gained}%"</span>
    <i class="bar" style.width="{100 * stay.minutes() / journey.longest_stay().minutes()}%"></i>
  </li>
}
