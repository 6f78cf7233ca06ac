// A cableway as a rejoin would leave it, read without making the change. That lets the adviser turn
// down thousands of rejoins quickly. Nothing here is trusted: offer.stet checks those that pass.
import ./cableway { Cableway, shed }
import ./change { Rejoin }
import ./farm { Farm }
import ./geometry { Line, Point, is_gentle_turn }
import ./pickups { is_in_reach, passes_close_enough }
import ./track { open_spans, shortest_span }

// What a change has to leave as it should: a span, which was open or not, or a plant in reach.
pub type Need = span(Size, Bool) | plant(Point)

pub fn needs_of(farm: Farm, cableway: Cableway) -> List<Need> {
  open = open_spans(farm, cableway)
  var needs = List<Need>()
  for span in 1..cableway.size() { needs.push(:span(span, open[span])) }
  for plant in farm.plants {
    if is_in_reach(farm, cableway, open, plant) { needs.push(:plant(plant)) }
  }

  needs
}

// Each junction keeps its number, and a new post has the next after theirs.
pub data Trial { farm: read Farm, cableway: read Cableway, rejoin: Rejoin }

fn Trial.post(self) -> Size { @cableway.size() }

fn Trial.has(self, junction: Size) -> Bool {
  if junction == @post() { return @rejoin.new_post is not none }
  not (@rejoin.with_removal and junction == @cableway.next(@rejoin.span))
}

fn Trial.at(self, junction: Size) -> Point {
  if junction == @post() and @rejoin.new_post is some(post) { post } else { @cableway.at(junction) }
}

fn Trial.next(self, junction: Size) -> Size {
  next = if junction == @post() {
    @cableway.next(@rejoin.target)
  } else if @has(@post()) and (junction == @rejoin.span or junction == @rejoin.target) {
    @post()
  } else if junction == @rejoin.span {
    @rejoin.target
  } else {
    @cableway.next(junction)
  }

  if @has(next) { next } else { @next(next) }
}

fn Trial.line(self, span: Size) -> Line { Line { from: @at(span), to: @at(@next(span)) } }

pub fn Trial.merges_gently(self, span: Size) -> Bool {
  @next(span) == shed or is_gentle_turn(@line(span), @line(@next(span)))
}

// `known` has the answers that have been worked out so far.
fn Trial.is_open(self, junction: Size, edit known: [Bool?]) -> Bool {
  var way = List<Size>(), here = junction
  while here != shed and known[here] is none {
    way.push(here)
    here = @next(here)
  }

  var is_open = here == shed or known[here] == true
  for _, span in reverse way {
    is_open = is_open
      and @merges_gently(span)
      and @line(span).length() >= shortest_span
      and @farm.is_dry(@at(span))
    known[span] = is_open
  }

  is_open
}

fn Trial.meets(self, need: Need, edit known: [Bool?]) -> Bool {
  match need {
    :span(span, was_open) => {
      must_be_open = @has(span) and (was_open or @next(span) != @cableway.next(span))
      not must_be_open or @is_open(span, edit known)
    }
    :plant(plant) => {
      for span in 1..=@post() {
        is_close = @has(span) and passes_close_enough(@farm, @line(span), plant)
        if is_close and @is_open(span, edit known) { return true }
      }

      false
    }
  }
}

// The position of the first need that isn't met.
pub fn Trial.first_unmet(self, needs: [Need]) -> Int? {
  var known: List<Bool?> = List.filled(@post() + 1, none)
  needs.find_where(need => not @meets(need, edit known))
}
