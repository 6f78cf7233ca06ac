// Where there's room on a span for a new junction.
import ./cableway { Cableway }
import ./cost { bill }
import ./farm { Farm }
import ./pickups { is_stranded }
import ./track { is_open }

// What a click on a span promises. `after` has a new junction on `span`.
pub spec fn is_harmless_split(farm: Farm, before: Cableway, after: Cableway, span: Int) -> Bool {
  // Open cable stays open, and that includes both parts of this span.
  (every part in 1..after.size() {
    if is_open(farm, before, if part > span { part - 1 } else { part }) {
      is_open(farm, after, part)
    }
  })
    // No plant becomes stranded.
    and (every plant in farm.plants {
      if is_stranded(farm, after, plant) { is_stranded(farm, before, plant) }
    })
    // No crossing is added.
    and bill(farm, after).crossings <= bill(farm, before).crossings
}
