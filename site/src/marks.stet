// The foreman's offer on the map. Cable that would go is crossed out, and new cable is hollow.
import ./advice
import ./change { Difference, difference }
import ./geometry { Line, Point }
import ./lens
import ./paths { place, segment }
import ./shown

// The marks are put away while a drag shows another cableway.
live offered: Difference? = if advice.offer is some(offer) and offer.before == shown.cableway {
  difference(offer.before, offer.change)
} else {
  none
}

pub view Spans() {
  if @offered is some(marked) {
    <g class="marks">
      for i, line in marked.lines_gone key i { <Gone line={line}/> }
      for i, line in marked.lines_laid key i { <Laid line={line}/> }
    </g>
  }
}

pub view Posts() {
  if @offered is some(marked) {
    <g class="marks">
      for i, post in marked.posts_gone key i { <Post at={post} is_new={false}/> }
      if marked.new_post is some(post) { <Post at={post} is_new={true}/> }
    </g>
  }
}

view Gone(line: Line) {
  live crosses = {
    count = (F64(line.length()) / (600.0 * lens.mark_scale)).round().to_int_clamped(1, 100)
    List.filled_by(count, i => line.stop(line.last_stop() * (2 * i + 1) / (2 * count)))
  }

  <g class="gone">
    <path class="faded" d={segment(line)}/>
    for i, cross in @crosses key i {
      <g transform="{place(cross)} scale({lens.mark_scale})">
        <path class="edge" d="M-85-85 85 85M-85 85 85-85"/>
        <path class="cross" d="M-85-85 85 85M-85 85 85-85"/>
      </g>
    }
  </g>
}

view Laid(line: Line) {
  <g class="laid">
    <path class="rails" d={segment(line)} stroke-width={130.0 * lens.mark_scale}/>
    <path class="hollow" d={segment(line)} stroke-width={50.0 * lens.mark_scale}/>
  </g>
}

view Post(at: Point, is_new: Bool) {
  <g
    class={if is_new { "new-post" } else { "old-post" }}
    transform="{place(at)} scale({lens.mark_scale})"
  >
    <circle r="160"/>
    <path d="M-80 0H80M0-80V80" transform="rotate({if is_new { 0 } else { 45 }})"/>
  </g>
}
