// What the guide has to say of each species.
import ./rules/species { Species }

pub table field_note(species: Species) -> Str {
  :doorstop  => "A ground-dweller, baked before it had thought of rising. Call: a single thud."
  :brick     => "Close-crumbed and gregarious. Flocks wherever anyone is being efficient."
  :cob       => "Taken a little early, it finishes rising in the oven, by way of its side."
  :shiverer  => "Waited patiently, but in the cold, and has only a thick coat to show for it."
  :cottager  => "Round, even and retiring. Easily overlooked, and usually eaten first."
  :goldcrust => "Known by its lifted crest. Sings faintly as it cools."
  :nightjar  => "A winter visitor, dark and freckled from a long, cold wait. Much prized."
  :puffin    => "Stayed somewhat longer than it meant to. Mostly air, and pleased about it."
  :bittern   => "Skulks for hours at cold windows. Sharp on the tongue; booms when tapped."
  :lingerer  => "Imposing at a distance. The upper storey is unfurnished."
  :bloomer   => "Was magnificent for a while, when nobody was looking. Call: a long sigh."
}
