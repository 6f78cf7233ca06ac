// The cableway on the map.
import ./cableway { Cableway, shed }
import ./farm
import ./game
import ./geometry { Line, Point, turn_degrees }
import ./lens
import ./paths { place, segment, segments }
import ./reach
import ./shown
import ./track { Fault }

// The ground that's within a carry of an open span.
pub view Reach() {
  <g class="reach">
    for span in 1..shown.cableway.size() {
      if shown.open[span] { <SpanReach line={shown.cableway.line(span)}/> }
    }
  </g>
}

view SpanReach(line: Line) {
  <path d={reach.outline(game.farm, line)}/>
}

// A dotted line from each plant to the place where its bunch is hung.
pub view Carries() {
  for i, pickup in shown.pickups key i {
    if pickup is some(found) {
      <path class="carry" d={segment(Line { from: game.farm.plants[i], to: found.at })}/>
    }
  }
}

// Another cableway, drawn faintly for comparison.
pub view Tracing(traced: Cableway) {
  <path class="tracing" d={segments(traced.lines())}/>
}

pub view Spans() {
  for span in 1..shown.cableway.size() {
    <Span line={shown.cableway.line(span)} is_open={shown.open[span]}/>
  }
}

pub view Junctions() {
  for junction in 0..shown.cableway.size() {
    <g
      class="junction"
      class.dock={junction == shed}
      class.selected={junction == shown.selected}
      transform="{place(shown.cableway.at(junction))} scale({lens.mark_scale})"
    >
      <circle class="halo" r="150"/>
      <circle class="post" r={if junction == shed { 100 } else { 68 }}/>
    </g>
  }
}

view Span(line: Line, is_open: Bool) {
  live middle = line.stop(line.last_stop() / 2)
  live heading = line.heading().to_degrees()

  <g class="span" class.closed={not is_open}>
    for i, crossing in reach.crossing_points(game.farm, line) key i {
      <g class="trestle" transform="{place(crossing)} rotate({@heading})">
        <rect x="-200" y="-105" width="400" height="210" rx="20"/>
        <path d="M-160 0H170"/>
      </g>
    }
    <path class="shadow" d={segment(line)} transform="translate(40 60)"/>
    <path class="casing" d={segment(line)}/>
    <path class="cable" d={segment(line)}/>
    if line.length() > 700 {
      <path class="arrow" d="M-50-62L60 0-50 62Z" transform="{place(@middle)} rotate({@heading})"/>
    }
  </g>
}

pub view Faults() {
  for span, fault in shown.faults key span {
    if fault is some(kind) { <FaultTag span={span} kind={kind}/> }
  }
}

view FaultTag(span: Int, kind: Fault) {
  live line = shown.cableway.line(span)
  live onward = shown.cableway.line(shown.cableway.next(span))

  <Tag
    at={if kind == :sharp { @line.to } else { @line.from }}
    text={describe(kind, @line, @onward)}
    is_bad={true}
  />
}

// The angle is rounded up, so that a turn that's too sharp never reads as 60°.
pub fn describe(kind: Fault, line: Line, onward: Line) -> Text {
  match kind {
    :sharp => "Too sharp: {turn_degrees(line, onward).ceil().to_fixed(0)}°"
    :short => "Under 4 m"
    :wet => "In the ditch"
  }
}

// A label above a point, which moves aside to stay on the map.
pub view Tag(at: Point, text: Str, is_bad: Bool = false) {
  live half = text.char_count() * 54 + 100
  live margin = F64(@half) * lens.mark_scale
  live lift = 420.0 * lens.mark_scale
  live x = F64(at.x).clamp(@margin, F64(farm.width) - @margin)
  live y = if F64(at.y) < 1.5 * @lift { F64(at.y) + @lift } else { F64(at.y) - @lift }

  <g class="tag" class.bad={is_bad} transform="translate({@x} {@y}) scale({lens.mark_scale})">
    <rect x={-@half} y="-160" width={2 * @half} height="320" rx="160"/>
    <text y="66">{text}</text>
  </g>
}
