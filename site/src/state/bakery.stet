// The night that's on show. Only its settings are stored, so no plate can fall out of step.
import ../chapters { Chapter }
import ../rules/night { Night }
import ../rules/settings { Settings }

pub var settings = Chapter.dug_up.settings(1)

pub live tonight = Night(@settings)

pub fn arrange(wanted: Settings) { @settings = wanted }

pub fn draw_seed() {
  claim @settings.seed != old @settings.seed
  claim @settings == Settings { ..old @settings, seed: @settings.seed }

  @settings.seed = (@settings.seed + Random.below(998)) % 999 + 1
}
