// The cable that a player lays: a tree of junctions, whose root is the packing shed.
import json { Json }
import ./geometry { Line, Point }

// The shed is the first junction of every cableway.
pub const shed = 0

// `next` is the junction that a bunch rides to from this one. The cable between the two is a span,
// and has this junction's number.
pub data Junction { at: Point, next: Size }

// Every span leads to a lower number. So there are no loops and no loose pieces, and from anywhere
// there's exactly one way to the shed.
pub type Cableway { pub readonly junctions: List<Junction> }
  claim @junctions.size >= 1 and @junctions[shed].next == shed
  claim every span in 1..@junctions.size { @junctions[span].next < span }
  claim every method { @junctions[shed].at == old @junctions[shed].at }

pub Junction is Json
pub Cableway is Json

pub fn Cableway.new(shed_at: Point) -> Cableway {
  Cableway { junctions: [Junction { at: shed_at, next: shed }] }
}

pub fn Cableway.size(self) -> Size { @junctions.size }
pub fn Cableway.is_bare(self) -> Bool { @size() == 1 }
pub fn Cableway.at(self, junction: Int) -> Point { @junctions[junction].at }
pub fn Cableway.next(self, junction: Int) -> Size { @junctions[junction].next }

// A span's line points the way that bunches ride.
pub fn Cableway.line(self, span: Int) -> Line { Line { from: @at(span), to: @at(@next(span)) } }

pub fn Cableway.lines(self) -> List<Line> { List.filled_by(@size() - 1, i => @line(i + 1)) }

// For each junction, the spans that lead to it, in order.
pub fn Cableway.feeders(self) -> List<List<Size>> {
  var feeders = List.filled(@size(), List<Size>())
  for span in 1..@size() { feeders[@next(span)].push(span) }
  feeders
}

pub fn Cableway.junctions_where(self, is_wanted: fn(Point) -> Bool) -> List<Size> {
  all: List<Size> = List.filled_by(@size(), junction => junction)
  all.filter(junction => is_wanted(@at(junction)))
}

// Whether a bunch that starts at `start` passes `junction`, or is there already.
pub fn Cableway.leads_through(self, start: Size, junction: Size) -> Bool {
  var here = start
  while here > junction { here = @next(here) }
  here == junction
}

// The junctions that a bunch passes, from `start` to the shed.
pub fn Cableway.way_home(self, start: Size) -> List<Size> {
  require start < @size()
  claim result.first() == start and result.last() == shed
  claim every junction in result { junction < @size() }
  claim every i in 1..result.size { result[i] == @next(result[i - 1]) }

  var way: List<Size> = [start], here = start
  while here != shed {
    invariant way.last() == here

    here = @next(here)
    way.push(here)
  }

  way
}

// Lays a span out from a junction, and returns the new junction at its far end.
pub fn Cableway.extend(edit self, from: Size, at: Point) -> Size {
  require from < @size()
  claim @junctions == old @junctions + [Junction { at, next: from }]
  claim result == old @size()

  @junctions.push(Junction { at, next: from })
  @size() - 1
}

pub fn Cableway.move(edit self, junction: Size, to: Point) {
  require shed < junction < @size()
  claim @size() == old @size()
  claim every other in 0..@size() {
    @next(other) == (old self).next(other)
      and @at(other) == if other == junction { to } else { (old self).at(other) }
  }

  @junctions[junction].at = to
}

// Puts a junction part of the way along a span. The new junction takes the span's number.
pub fn Cableway.split(edit self, span: Size, at: Point) {
  require shed < span < @size()
  claim @size() == old @size() + 1
  claim @line(span) == Line { from: at, to: (old self).line(span).to }
  claim @line(span + 1) == Line { from: (old self).at(span), to: at }
  claim every other in 1..old @size() {
    if other != span {
      @line(if other < span { other } else { other + 1 }) == (old self).line(other)
    }
  }

  next = @next(span)
  for edit junction in @junctions {
    if junction.next >= span { junction.next += 1 }
  }

  @junctions[span].next = span
  @junctions.insert(span, Junction { at, next })
}

// Takes out one junction. The spans that led to it go straight on to the next.
pub fn Cableway.remove(edit self, removed: Size) {
  require shed < removed < @size()
  claim @size() == old @size() - 1
  claim every other in 1..old @size() {
    if other != removed {
      @line(if other < removed { other } else { other - 1 })
        == if (old self).next(other) == removed {
          Line { from: (old self).at(other), to: (old self).line(removed).to }
        } else {
          (old self).line(other)
        }
    }
  }

  next = @next(removed)
  _ = @junctions.remove(removed)
  for edit junction in @junctions {
    if junction.next == removed {
      junction.next = next
    } else if junction.next > removed {
      junction.next -= 1
    }
  }
}

// Takes out a span by bringing its lower end up to its upper end, along with the other spans that
// meet there. The junction that's left has the lower one's number.
pub fn Cableway.close_up(edit self, span: Size) {
  require span < @size() and @next(span) != shed

  spec before = old self
  spec lower = before.next(span)
  claim @size() == before.size() - 1
  claim every other in 1..before.size() {
    if other != span {
      @line(if other < span { other } else { other - 1 }) == Line {
        from: before.at(if other == lower { span } else { other }),
        to: before.at(if before.next(other) == lower { span } else { before.next(other) }),
      }
    }
  }

  @move(@next(span), @at(span))
  @remove(span)
}

// Takes out a junction and everything that leads through it.
pub fn Cableway.cut(edit self, branch: Size) {
  require shed < branch < @size()

  for junction in reverse branch..@size() {
    if @leads_through(junction, branch) { @remove(junction) }
  }
}

// A junction can't join one that's farther out on its own branch, since that would make a loop.
pub fn Cableway.can_join(self, junction: Size, target: Size) -> Bool {
  not @leads_through(target, junction)
}

// Takes out a junction, and sends the spans that led to it to `target`. They're laid again at the
// end of the list, to keep each one after the junction that it leads to.
pub fn Cableway.join(edit self, junction: Size, target: Size) {
  require @can_join(junction, target)

  var relaid = Map<Size, Size>()
  relaid[junction] = target
  for span in junction + 1..@size() {
    next = relaid.get(@next(span)) else continue
    relaid[span] = @extend(next, @at(span))
  }

  @cut(junction)
}

// Sends a span to `target`, with its upper post and all that's beyond it. They too go to the end of
// the list, in the order that they had.
pub fn Cableway.rejoin(edit self, span: Size, target: Size) {
  require @can_join(span, target)

  post = @extend(target, @at(span))
  @join(span, post)
}
