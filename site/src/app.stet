import site
import ./plates/journeys { JourneysPlate }
import ./plates/lane { LanePlate }
import ./plates/loaves { LoavesPlate }
import ./caption { Caption }
import ./controls { Controls }
import ./species_key { SpeciesKey }
import ./state/bakery
import ./state/specimen

// The same release works at the top of a site and in any folder.
const config = site.Config { base: "./" }

// Chance can choose a seed, and nothing else.
claim never uses Random except [bakery.draw_seed]

view Page() {
  <div class="guide light" on.keydown.escape={specimen.release()}>
    <header class="margin">
      <h1><small>"A Field Guide to "</small>"Waiting"</h1>
      <Caption/>
      <Controls/>
    </header>
    <main class="plates">
      <LanePlate night={bakery.tonight}/>
      <JourneysPlate night={bakery.tonight}/>
      <div class="spread"><LoavesPlate night={bakery.tonight}/></div>
      <div class="spread appendix"><SpeciesKey/></div>
    </main>
  </div>
}
