// What's typical of each species, and where to go to see one.
import ./rules/dough { Loaf, risen_to }
import ./rules/settings { Seed, Settings }
import ./rules/species { Species, identify }

pub table type_specimen(species: Species) -> Loaf {
  :doorstop  => risen_to(10)
  :brick     => risen_to(36)
  :cob       => risen_to(62)
  :shiverer  => risen_to(54, chill: 700)
  :cottager  => risen_to(88)
  :goldcrust => risen_to(110)
  :nightjar  => risen_to(104, chill: 900)
  :puffin    => risen_to(148)
  :bittern   => risen_to(140, chill: 1200)
  :lingerer  => risen_to(200)
  :bloomer   => risen_to(250)
}

claim every species: Species { identify(type_specimen(species)) == species }

// A night on which the species is sure to appear, whatever the seed.
pub fn habitat(species: Species, seed: Seed) -> Settings {
  claim result.seed == seed and result.room is none and result.order != :ready_first

  match species {
    :doorstop => Settings { lane: :reopened, seed }
    :brick | :cob | :cottager => Settings { hands: 6, pace: 15, seed }
    :shiverer | :nightjar | :bittern => Settings { hands: 1, pace: 10, chill: 22, seed }
    :goldcrust | :puffin | :lingerer => Settings { hands: 2, pace: 10, seed }
    :bloomer => Settings { order: :newest_first, seed }
  }
}

// The rises at which a species occurs. They're found by asking, so the key can't drift from the
// rule.
pub fn marks(species: Species) -> Text {
  chill = type_specimen(species).chill
  rises =
    List.filled_by(300, rise => rise).filter(rise => identify(risen_to(rise, chill)) == species)
  (least, most) = (rises[0], rises[rises.size - 1])
  span = if most == 299 { "{least}% or more" } else { "{least}–{most}%" }
  if chill > 0 { "Risen {span}, in the cold." } else { "Risen {span}." }
}
