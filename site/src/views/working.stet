import ../state/years

// Stands in for figures of the year that aren't ready.
pub view Working() {
  <span class="working">
    <span class="spinner" aria-hidden="true"></span>
    if years.is_stuck {
      "Working out the year needs a file that didn't load. Trying again…"
    } else {
      "Working out the year…"
    }
  </span>
}

pub fn figure_text(figure: Int?) -> Text {
  if figure is some(known) { "{known}" } else { "…" }
}
