// The map, in layers from the ground up.
import ./cables
import ./farm { height, point_near, width }
import ./game
import ./scenery

fn click(event: PointerEvent) {
  scale = F64(width) / event.width
  point = point_near(event.x * scale, event.y * scale)
  game.click(game.draft.target_at(game.farm, point, (14.0 * scale).to_int_clamped()))
}

pub view Board() {
  <div class="stage">
    <svg
      class="map"
      viewBox="0 0 {width} {height}"
      role="img"
      aria-label="The farm"
      on.pointerup={click(event)}
    >
      <scenery.Shapes/>
      <scenery.Ground farm={game.farm}/>
      <scenery.Ditches farm={game.farm}/>
      <cables.Carries/>
      for i, plant in game.farm.plants key i {
        <scenery.Plant at={plant} is_reached={game.pickups[i] is not none} has_bunch={true}/>
      }
      <scenery.Shed at={game.farm.shed}/>
      <cables.Cables/>
      <cables.Faults/>
    </svg>
  </div>
}
