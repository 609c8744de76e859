// The key at the back of the guide, which has every species whether or not it's about.
import ./field_notes { field_note }
import ./plates/loaf { PerchedLoaf }
import ./plates/loaves { show_card }
import ./rules/species { Species }
import ./sightings { habitat, marks, type_specimen }
import ./state/bakery
import ./state/specimen

pub view SpeciesKey() {
  <section class="key" aria-label="A Key to the Species">
    <h2>"A Key to the Species"</h2>
    <div class="entries">
      <p class="preface">
        "A loaf is a record of how long it waited, and how warm it was. Our dough rises just enough in about 71 minutes at 22 °C. Beside the flue it needs only 40, and out of doors at 8 °C it needs 250. The yeast is imaginary, and shouldn’t be relied upon at home."
      </p>
      for species in Species.all { <Entry species={species}/> }
    </div>
  </section>
}

view Entry(species: Species) {
  live seen = bakery.tonight.sightings(species).size

  <article class="entry">
    <div class="portrait"><PerchedLoaf loaf={type_specimen(species)}/></div>
    <h3>{species.title}</h3>
    <p class="marks"><i>"{species.latin}. "</i>{marks(species)}</p>
    <p>{field_note(species)}</p>
    <footer>
      <button aria-label="Find a {species.title}" on.click={find(species)}>"Find one"</button>
      <span class="seen">
        if @seen == 0 { "None this morning" } else { "{@seen} this morning" }
      </span>
    </footer>
  </article>
}

// Tonight is left as it is if it already has one.
fn find(species: Species) {
  if bakery.tonight.sightings(species).is_empty() {
    bakery.arrange(habitat(species, bakery.settings.seed))
  }

  flock = bakery.tonight.sightings(species)
  found = flock[flock.size / 2]
  specimen.pick(found)

  // This shows the loaf, with as much of the lane above it as there's room for.
  Window.scroll_into_view("plate-I")
  Window.scroll_into_view("plate-III")
  Window.focus("loaf-{found.number()}")
  show_card(found.number())
}
