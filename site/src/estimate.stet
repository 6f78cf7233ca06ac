// What a cableway would cost after a change, worked out without making it. Amounts are in cents.
import ./cableway { Cableway }
import ./change { Change, Rejoin }
import ./cost { span_cost }
import ./farm { Farm }
import ./geometry { Line, Point }

// Each list has an entry for every junction.
pub type Estimator {
  farm: Farm,
  cableway: Cableway,
  feeders: List<List<Size>>,
  // What its span costs, and what its whole branch does.
  spans: List<Int>,
  branches: List<Int>,
  // How much more its span would cost if it skipped the next junction.
  skips: List<Int>,
  // How much more the cableway would cost without it.
  removals: List<Int>,
}

pub fn Estimator.new(farm: Farm, cableway: Cableway) -> Estimator {
  size = cableway.size()
  spans =
    List.filled_by(size, span => if span == 0 { 0 } else { span_cost(farm, cableway.line(span)) })
  var branches = copy spans
  var skips = List.filled(size, 0), removals = spans.map(cost => -cost)
  for span in reverse 1..size {
    next = cableway.next(span)
    branches[next] += branches[span]
    skips[span] =
      span_cost(farm, Line { from: cableway.at(span), to: cableway.line(next).to }) - spans[span]
    removals[next] += skips[span]
  }

  Estimator { farm, cableway, feeders: cableway.feeders(), spans, branches, skips, removals }
}

pub fn Estimator.cost_after(self, change: Change) -> Int {
  @branches[0] + match change {
    :cut(junction) => -@branches[junction]
    :remove(junction) => @removals[junction]
    :rejoin(rejoin) => @for_rejoining(rejoin)
      + if rejoin.with_removal { @for_removal(rejoin) } else { 0 }
  }
}

fn Estimator.between(self, from: Point, to: Point) -> Int { span_cost(@farm, Line { from, to }) }

fn Estimator.for_rejoining(self, rejoin: Rejoin) -> Int {
  (from, target) = (@cableway.at(rejoin.span), @cableway.line(rejoin.target))
  post = rejoin.new_post else return @between(from, target.from) - @spans[rejoin.span]
  split = @between(target.from, post) + @between(post, target.to) - @spans[rejoin.target]
  @between(from, post) - @spans[rejoin.span] + split
}

// A new post changes the removal if it's on a span that meets at the junction that's removed.
fn Estimator.for_removal(self, rejoin: Rejoin) -> Int {
  left = @cableway.next(rejoin.span)
  line = @cableway.line(left)
  usual = @removals[left] - @skips[rejoin.span]
  post = rejoin.new_post else return usual
  if rejoin.target == left {
    others = @feeders[left].filter(feeder => feeder != rejoin.span)
    others.sum(feeder => @between(@cableway.at(feeder), post) - @spans[feeder])
      - @between(line.from, post)
  } else if @cableway.next(rejoin.target) == left {
    usual - @skips[rejoin.target] + @between(post, line.to) - @between(post, line.from)
  } else {
    usual
  }
}
