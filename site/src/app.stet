import ./plates/loaves { LoavesPlate }
import ./rules/night { Night }
import ./rules/settings { Settings }

view Page() {
  <div class="guide light">
    <header class="margin">
      <h1><small>"A Field Guide to "</small>"Waiting"</h1>
    </header>
    <main class="plates">
      <LoavesPlate night={Night(Settings {})}/>
    </main>
  </div>
}
