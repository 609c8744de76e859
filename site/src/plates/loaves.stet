// Plate III, which has the morning's loaves in the order that they were mixed.
import icons { Icon }
import ../rules/journey { Journey }
import ../rules/night { Night }
import ../rules/species { Family, identify }
import ../state/specimen
import ./loaf { PerchedLoaf }
import ./plate { Plate }
import ./specimen_card { SpecimenCard }

pub view LoavesPlate(night: Night) {
  <Plate numeral="III" title="The Morning’s Loaves">
    <div class="aviary">
      <ol class="flock">
        for journey in night.as_mixed() key journey.number() {
          <li style.order={journey.number()}><Figure journey={journey}/></li>
        }
      </ol>
      <div
        class="remarks"
        class.open={specimen.number is not none}
        style.order={specimen.number else night.journeys.size}
        aria-live="polite"
      >
        if specimen.journey is some(journey) {
          <SpecimenCard journey={journey} on.close={put_back(journey.number())}/>
        } else {
          <Census night={night}/>
        }
      </div>
    </div>
  </Plate>
}

// Scrolls only as far as it takes. If the window can't hold all three, the card's name comes first.
pub fn show_card(number: Int) {
  Window.scroll_into_view("loaf-{number}")
  Window.scroll_into_view("card-close")
  Window.scroll_into_view("card-name")
}

fn touch(journey: Journey) {
  specimen.touch(journey)
  if specimen.number is some(number) { show_card(number) }
}

fn put_back(number: Int) {
  specimen.release()
  Window.focus("loaf-{number}")
}

view Figure(journey: Journey) {
  <button
    id="loaf-{journey.number()}"
    class="figure plain"
    aria-pressed={journey.number() == specimen.number}
    on.click={touch(journey)}
  >
    <PerchedLoaf loaf={journey.loaf}/>
    <span class="name">
      <span class="numbered">"{journey.number()}. "</span>
      <span class="title">{identify(journey.loaf).title}</span>
    </span>
  </button>
}

view Census(night: Night) {
  <div class="census">
    <h3>"Seen this morning"</h3>
    <ul>
      for family in Family.all.filter(one => night.count(one) > 0) {
        <li><b>{night.count(family)}</b>" {family.label}"</li>
      }
    </ul>
    <p><Icon name={icons.pointer}/>" Touch a loaf to see where it lingered."</p>
  </div>
}
