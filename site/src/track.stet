// Whether a cableway fits its farm, and which spans a bunch can ride.
import ./cableway { Cableway, shed }
import ./farm { Farm, is_inside }
import ./geometry { is_gentle_turn, meter }

// Without this, a few tiny spans could disguise a sharp corner.
pub const shortest_span = 4 * meter

// A player can lay only such a cableway, and only such a one is loaded again after it's saved.
pub fn fits(farm: Farm, cableway: Cableway) -> Bool {
  claim result
    == (cableway.at(shed) == farm.shed and every junction in cableway.junctions {
      0 <= junction.at.x <= 120_00 and 0 <= junction.at.y <= 90_00
    })

  cableway.at(shed) == farm.shed and cableway.junctions.all(junction => is_inside(junction.at))
}

// `sharp` is about the turn at the span's lower end, and `wet` about the post at its upper end.
pub type Fault = short | wet | sharp

// A ride ends at the shed, so spans may come into it from any side. A span of no length has no
// direction to turn into. It's too short, which closes whatever leads to it.
pub fn merges_gently(cableway: Cableway, span: Int) -> Bool {
  next = cableway.next(span)
  next == shed
    or cableway.line(next).length() == 0
    or is_gentle_turn(cableway.line(span), cableway.line(next))
}

pub fn fault(farm: Farm, cableway: Cableway, span: Int) -> Fault? {
  require shed < span < cableway.size()
  claim (result is none)
    == (cableway.line(span).length() >= 400
      and farm.is_dry(cableway.at(span))
      and (cableway.next(span) == shed
        or cableway.line(cableway.next(span)).length() == 0
        or is_gentle_turn(cableway.line(span), cableway.line(cableway.next(span)))))

  // The player is told which fault it is, and there's no turn without two directions.
  claim (result == some(:short)) == (cableway.line(span).length() < 400)
  claim if result == some(:sharp) {
    cableway.line(span).length() > 0 and cableway.line(cableway.next(span)).length() > 0
  }

  line = cableway.line(span)
  if line.length() < shortest_span { return :short }
  if not merges_gently(cableway, span) { return :sharp }
  if not farm.is_dry(line.from) { return :wet }
  none
}

// Whether a span that has been moved is still free of each fault that it was free of, and hasn't
// shrunk if it was too short.
pub fn is_no_worse(farm: Farm, before: Cableway, after: Cableway, span: Int) -> Bool {
  after.line(span).length() >= min(before.line(span).length(), shortest_span)
    and (merges_gently(after, span) or not merges_gently(before, span))
    and (farm.is_dry(after.at(span)) or not farm.is_dry(before.at(span)))
}

// A span is open if there's no fault on it, or anywhere between it and the shed.
pub spec fn is_open(farm: Farm, cableway: Cableway, span: Int) -> Bool {
  decreases max(span, 0)

  if span <= shed or span >= cableway.size() { return span == shed }
  fault(farm, cableway, span) is none and is_open(farm, cableway, cableway.next(span))
}

// A bunch that's hung on an open span meets no fault, all the way to the shed.
pub proof fn the_way_home_is_sound(farm: Farm, cableway: Cableway, span: Size) {
  require span < cableway.size() and is_open(farm, cableway, span)
  claim every junction in cableway.way_home(span) {
    junction == shed or fault(farm, cableway, junction) is none
  }

  claim every junction in cableway.way_home(span) {
    cableway.next(junction) == shed
      or is_gentle_turn(cableway.line(junction), cableway.line(cableway.next(junction)))
  }

  way = cableway.way_home(span)
  prove every i in 0..way.size { is_open(farm, cableway, way[i]) }
  prove every junction in way {
    cableway.next(junction) == shed
      or is_gentle_turn(cableway.line(junction), cableway.line(cableway.next(junction)))
  } by {
    an_open_span_turns_gently(farm, cableway, junction)
  }
}

proof fn an_open_span_turns_gently(farm: Farm, cableway: Cableway, span: Size) {
  require span < cableway.size() and is_open(farm, cableway, span)

  spec next = cableway.next(span)
  claim next == shed or is_gentle_turn(cableway.line(span), cableway.line(next))

  // The next span is open too, so it has some length.
  prove is_open(farm, cableway, next)
}

pub fn open_spans(farm: Farm, cableway: Cableway) -> List<Bool> {
  claim result.size == cableway.size()
  claim every span, flag in result { flag == is_open(farm, cableway, span) }

  var open: List<Bool> = [true]
  for span in 1..cableway.size() {
    open.push(open[cableway.next(span)] and fault(farm, cableway, span) is none)
  }

  open
}
