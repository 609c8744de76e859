// Plate III, which has the morning's loaves in the order that they were mixed.
import ../rules/journey { Journey }
import ../rules/night { Night }
import ../rules/species { Family, identify }
import ./loaf { PerchedLoaf }
import ./plate { Plate }

pub view LoavesPlate(night: Night) {
  <Plate numeral="III" title="The Morning’s Loaves">
    <ol class="flock">
      for journey in night.as_mixed() key journey.number() {
        <li><Figure journey={journey}/></li>
      }
    </ol>
    <p class="census">{census(night)}</p>
  </Plate>
}

view Figure(journey: Journey) {
  <div class="figure">
    <PerchedLoaf loaf={journey.loaf}/>
    <span class="name">"{journey.number()}. {identify(journey.loaf).title}"</span>
  </div>
}

fn census(night: Night) -> Text {
  seen = Family.all.filter(family => night.count(family) > 0)
  "Seen this morning: {seen.map(family => "{night.count(family)} {family.label}").join(", ")}."
}
