// The map, in layers from the ground up.
import extra/zoomable/buttons { Buttons }
import ./activity
import ./aiming
import ./bunches
import ./cables
import ./game
import ./keys
import ./lens
import ./marks
import ./pointer
import ./rival
import ./scenery
import ./shown

pub view Board() {
  <div class="stage light" class.whole={not lens.is_zoomed}>
    <svg
      class="map"
      class.over-cable={aiming.target is some(:junction(_) | :span(_, _))}
      viewBox={lens.view_box}
      role="application"
      aria-label="The farm. The arrow keys aim, and Enter lays cable."
      tabindex="0"
      on.keydown={keys.press_on_map(event)}
      on.pointerdown={pointer.press(event)}
      on.pointermove={pointer.move(event)}
      on.pointerup={pointer.lift(event)}
      on.pointercancel={pointer.cancel(event)}
      on.pointerleave={aiming.point_away()}
      on.wheel={pointer.turn_wheel(event)}
    >
      <scenery.Shapes/>
      <scenery.Ground farm={game.farm}/>
      <cables.Reach/>
      <scenery.Ditches farm={game.farm}/>
      <aiming.Fan/>
      <cables.Carries/>
      for i, plant in game.farm.plants key i {
        <scenery.Plant
          at={plant}
          is_reached={shown.pickups[i] is not none}
          has_bunch={bunches.is_on_plant[i]}
        />
      }
      <scenery.ScaleBar/>
      <scenery.Shed at={game.farm.shed}/>
      <scenery.Truck
        shed={game.farm.shed}
        is_leaving={
          activity.harvest is some(harvest) and harvest.is_over() and not harvest.packed.is_empty()
        }
      />
      if shown.before_tightening is some(before) { <cables.Tracing traced={before}/> }
      if rival.is_plan_shown and rival.plan is some(plan) {
        <g class="foreman"><cables.Tracing traced={plan}/></g>
      }
      <cables.Spans/>
      <marks.Spans/>
      <cables.Junctions/>
      <marks.Posts/>
      <cables.Faults/>
      if shown.cableway.is_bare() and aiming.target is none {
        <scenery.Invitation from={game.farm.shed} scale={lens.mark_scale}/>
      }
      if activity.harvest is some(harvest) { <bunches.Bunches harvest={harvest}/> }
      <aiming.Aim/>
    </svg>
    <Buttons
      can_zoom_in={lens.can_zoom_in}
      can_zoom_out={lens.is_zoomed}
      on.zoom={lens.zoom_by(value)}
    />
  </div>
}
