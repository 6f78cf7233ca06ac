// Shows what a click would do, before it's made.
import ./activity
import ./cables { Tag, describe }
import ./cableway { Cableway, shed }
import ./cost { money, span_cost }
import ./game
import ./geometry { Line, Point }
import ./paths { place, segment }
import ./pickups { passes_close_enough }
import ./shown
import ./target { Target, target_at }
import ./track { fault }

var pointed_at: (Point, Int)? = none

pub fn point_at(point: Point, slack: Int) { @pointed_at = (point, slack) }
pub fn point_away() { @pointed_at = none }

pub live aimed_at: Point? = @pointed_at.map(aimed => aimed.0)

pub live target: Target? = if activity.is_idle and @pointed_at is some((point, slack)) {
  target_at(game.farm, game.draft.cableway, point, slack)
} else {
  none
}

// The cableway that a click on the ground would leave. Its last span is the new one.
live proposal: Cableway? = if @target is some(:ground(point)) { with_span_to(point) } else { none }

fn with_span_to(point: Point) -> Cableway {
  var draft = copy game.draft
  draft.click(game.farm, :ground(point))
  draft.cableway
}

// Which way the cable leaves the shed behind at the selected junction, in degrees.
live outward = {
  line = shown.cableway.line(shown.selected)
  Line { from: line.to, to: line.from }.heading().to_degrees()
}

// A fan of the directions in which a new span would merge gently.
pub view Fan() {
  if activity.is_idle and shown.selected != shed {
    <path
      class="fan"
      d="M0 0L450-779A900 900 0 0 1 450 779Z"
      transform="{place(shown.cableway.at(shown.selected))} rotate({@outward})"
    />
  }
}

pub view Aim() {
  if @target is some(:junction(junction)) {
    <circle class="ring" r="150" transform={place(shown.cableway.at(junction))}/>
  }
  if @proposal is some(cableway) { <ProposedSpan cableway={cableway}/> }
  if @target is some(:span(_, point)) {
    <circle class="ghost-post" r="68" transform={place(point)}/>
  }
}

view ProposedSpan(cableway: Cableway) {
  live span = cableway.size() - 1
  live line = cableway.line(@span)
  live problem = fault(game.farm, cableway, @span)
  live is_open = @problem is none and shown.open.get(cableway.next(@span)) == true

  <path class="ghost-cable" class.bad={not @is_open} d={segment(@line)}/>
  for i, plant in game.farm.plants key i {
    if @is_open and shown.pickups[i] is none and passes_close_enough(game.farm, @line, plant) {
      <circle class="gained" r="120" transform={place(plant)}/>
    }
  }
  <circle class="ghost-post" r="68" transform={place(@line.from)}/>
  if @problem is some(kind) {
    <Tag
      at={@line.from}
      text={describe(kind, @line, cableway.line(cableway.next(@span)))}
      is_bad={true}
    />
  } else {
    <Tag at={@line.from} text="+{money(span_cost(game.farm, @line))}"/>
  }
}
