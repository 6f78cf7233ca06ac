// The foreman's search for the one change that saves most. It passes over what plainly can't
// qualify, or can't beat his best so far, and offer.stet checks the rest.
import ./cableway { Cableway, shed }
import ./change { Change, Rejoin }
import ./cost { cost, dollars }
import ./estimate { Estimator }
import ./farm { Farm }
import ./geometry { Line }
import ./offer { Offer, offer_of }
import ./trial { Need, Trial, needs_of }

// Stops are half a meter apart at most, so new junctions are 2 m apart at most.
const stops_between_posts = 4

// How much he does at a time. Looking at one rejoin is a unit of work, and the rest is reckoned
// by the size of the cableway.
const work_at_a_time = 20_000

// The lowest rank is the best. Its last part is made of places, so that a tie doesn't depend on the
// order in which the cable was laid.
data Rank { price: Int, kind: Int, cents: Int, places: List<Int> }
Rank is Ordered

data Candidate { change: Change, rank: Rank }

pub type Adviser {
  pub readonly farm: Farm,
  pub readonly cableway: Cableway,
  pub readonly best: Offer? = none,
  // At first this is below every change that leaves the price as it is.
  to_beat: Rank,
  estimator: Estimator,
  // A need that a rejoin doesn't meet goes to the front, since the next is likely to fail it too.
  needs: List<Need>,
  // The best of these comes last.
  waiting: List<Candidate> = [],
  // He goes through every pair of a span and a target, and this is how many he has done.
  pairs_done: Int = 0,
}
  claim if @best is some(offer) { offer.farm == @farm and offer.before == @cableway }

pub fn Adviser.new(farm: Farm, cableway: Cableway) -> Adviser {
  claim result.farm == farm and result.cableway == cableway

  var changes = List<Change>()
  for junction in 1..cableway.size() { changes.extend([:cut(junction), :remove(junction)]) }
  var adviser = Adviser {
    farm,
    cableway,
    to_beat: Rank { price: dollars(cost(farm, cableway)), kind: 0, cents: 0, places: [] },
    estimator: Estimator(farm, cableway),
    needs: needs_of(farm, cableway),
  }

  adviser.line_up(changes)
  adviser
}

pub fn Adviser.is_done(self) -> Bool {
  @waiting.is_empty() and @pairs_done == (@cableway.size() - 1) * @cableway.size()
}

// This takes about a frame, so the page can fit it in while the player works.
pub fn Adviser.think(edit self) {
  claim @farm == old @farm and @cableway == old @cableway

  var work = 0
  while work < work_at_a_time and not @is_done() {
    work += if @waiting.pop() is some(candidate) { @weigh(candidate) } else { @try_next_pair() }
  }
}

// This and `weigh` return how much work they did.
fn Adviser.try_next_pair(edit self) -> Int {
  (span, target) = (1 + @pairs_done / @cableway.size(), @pairs_done % @cableway.size())
  @pairs_done += 1
  all = rejoins(@cableway, span, target)
  gentle =
    all.filter(rejoin => Trial { farm: @farm, cableway: @cableway, rejoin }.merges_gently(span))
  @line_up(gentle.map(rejoin => :rejoin(rejoin)))
  1 + all.size + @cableway.size() / 50
}

fn rejoins(cableway: Cableway, span: Size, target: Size) -> List<Rejoin> {
  if not cableway.can_join(span, target) { return [] }
  var alone = List<Rejoin>()
  if target != cableway.next(span) { alone.push(Rejoin { span, target }) }
  if target != shed {
    line = cableway.line(target)
    for stop in stops_between_posts..line.last_stop() by stops_between_posts {
      alone.push(Rejoin { span, target, new_post: line.stop(stop) })
    }
  }

  if cableway.next(span) == shed { return alone }
  alone + alone.map(rejoin => Rejoin { ..rejoin, with_removal: true })
}

fn Adviser.line_up(edit self, changes: [Change]) {
  for change in changes {
    cents = @estimator.cost_after(change)
    if dollars(cents) > @to_beat.price { continue }
    @waiting.push(Candidate { change, rank: rank_of(@cableway, change, cents) })
  }

  @waiting.sort_with((a, b) => a.rank > b.rank)
}

fn rank_of(cableway: Cableway, change: Change, cents: Int) -> Rank {
  (kind, places) = match change {
    :cut(junction) => (1, ends(cableway.line(junction)))
    :remove(junction) => (2, ends(cableway.line(junction)))
    :rejoin(rejoin) => {
      joint = rejoin.new_post else cableway.at(rejoin.target)
      (
        3,
        [if rejoin.with_removal { 1 } else { 0 }, joint.x, joint.y]
          + ends(cableway.line(rejoin.span))
          + ends(cableway.line(rejoin.target)),
      )
    }
  }

  Rank { price: dollars(cents), kind, cents, places }
}

fn ends(line: Line) -> List<Int> { [line.from.x, line.from.y, line.to.x, line.to.y] }

fn Adviser.weigh(edit self, candidate: Candidate) -> Int {
  if candidate.rank >= @to_beat { return 1 }
  if candidate.change is :rejoin(rejoin)
      and Trial { farm: @farm, cableway: @cableway, rejoin }.first_unmet(@needs) is some(unmet) {
    need = @needs.remove(unmet)
    @needs.insert(0, need)
    return @cableway.size() + 5 * unmet
  }

  if offer_of(@farm, @cableway, candidate.change) is some(offer) {
    (@best, @to_beat) = (offer, candidate.rank)
  }

  100 * @cableway.size()
}
