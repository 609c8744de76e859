// The ruled frame and heading that every plate has.

pub view Plate(numeral: Str, title: Str, children: view()) {
  <section id="plate-{numeral}" class="plate" aria-label={title}>
    <h2><span class="numeral">"Plate {numeral}. "</span>{title}</h2>
    children()
  </section>
}
