// The junctions that only stand along a straight run of cable.
import ./cableway { Cableway, shed }
import ./farm { Farm }
import ./geometry { is_slight_turn, turn_degrees }
import ./track { is_open, open_spans }

// Just one span leads to it, that span is open, and bunches turn there by less than 3°.
pub spec fn is_spare(farm: Farm, cableway: Cableway, junction: Int) -> Bool {
  shed < junction < cableway.size() and any span in 1..cableway.size() {
    (every other in 1..cableway.size() { (cableway.next(other) == junction) == (other == span) })
      and is_open(farm, cableway, span)
      and is_slight_turn(cableway.line(span), cableway.line(junction))
  }
}

// Of several spans, just the first two are named.
type Feeders = no_span | one(Size) | several(Size, Size)

// The straightest comes first.
pub fn spare_junctions(farm: Farm, cableway: Cableway) -> List<Size> {
  claim every junction in result { is_spare(farm, cableway, junction) }
  claim every junction in 0..cableway.size() {
    if is_spare(farm, cableway, junction) { result.has(junction) }
  }

  open = open_spans(farm, cableway)
  var spares = List<Size>(), turns = List.filled(cableway.size(), 0.0)
  for junction, feeders in feeders_of(cableway) {
    invariant every found in spares { is_spare(farm, cableway, found) }
    invariant every done in 0..junction {
      if is_spare(farm, cableway, done) { spares.has(done) }
    }

    :one(span) = feeders else continue
    if junction == shed or not open[span] { continue }
    if is_slight_turn(cableway.line(span), cableway.line(junction)) {
      spares.push(junction)
      turns[junction] = turn_degrees(cableway.line(span), cableway.line(junction))
    }
  }

  spares.sorted_by(junction => turns[junction])
}

// Whether these are the spans below the number `end` that lead to a junction.
spec fn describes(feeders: Feeders, cableway: Cableway, junction: Int, end: Int) -> Bool {
  match feeders {
    :no_span => every span in 1..end { cableway.next(span) != junction }
    :one(only) => 1 <= only < end
      and every span in 1..end { (cableway.next(span) == junction) == (span == only) }
    :several(first, second) => 1 <= first < second < end
      and cableway.next(first) == junction
      and cableway.next(second) == junction
  }
}

// The spans that lead to each junction. This is asked again after every removal, so unlike
// `Cableway.feeders` it builds no list for each one.
fn feeders_of(cableway: Cableway) -> List<Feeders> {
  claim result.size == cableway.size()
  claim every junction, found in result { describes(found, cableway, junction, cableway.size()) }

  var feeders = List.filled(cableway.size(), Feeders.no_span)
  for span in 1..cableway.size() {
    next = cableway.next(span)
    match feeders[next] {
      :no_span => feeders[next] = :one(span)
      :one(first) => feeders[next] = :several(first, span)
      :several(_, _) => {}
    }
  }

  feeders
}
