// The harvest on the map.
import ./activity
import ./game
import ./harvest { Harvest }
import ./paths { place }
import ./scenery { ridge_x }
import ./trip { Position }

const bunches_per_crate = 6

// For each plant, whether its bunch has yet to be cut.
pub live is_on_plant: List<Bool> = match activity.harvest {
  some(harvest) =>
    harvest.trips.map(trip => trip is not some(made) or made.stage(harvest.clock) == :on_plant)
  none => List.filled(game.farm.plants.size, true)
}

pub view Bunches(harvest: Harvest) {
  for bunch, trip in harvest.trips key bunch {
    match trip.map(made => made.stage(harvest.clock)) {
      none => <g class="stranded" transform={place(game.farm.plants[bunch])}>
        <circle r="115"/>
        <path d="M-45-45L45 45M-45 45L45-45"/>
      </g>
      some(:carried(position)) => <g class="carried" transform={placed(position)}>
        <use href="#bunch" x="70" y="20"/>
        <circle class="hat" r="72"/>
        <circle class="crown" r="34"/>
      </g>
      some(:riding(position)) => <use
        class="riding"
        href="#bunch"
        transform="{placed(position)} scale(1.7)"
      />
      some(:on_plant | :packed) => {}
    }
  }
  <Packed count={harvest.packed.size}/>
}

fn placed(position: Position) -> Text {
  "translate({position.x.to_fixed(0)} {position.y.to_fixed(0)})"
}

// A tally on the shed's roof, and crates that stack up in its yard.
view Packed(count: Int) {
  <g transform={place(game.farm.shed)}>
    for crate in 0..count.ceil_div(bunches_per_crate) {
      <rect
        class="crate"
        x={-880 + crate % 5 * 180}
        y={600 + crate / 5 * 150}
        width="150"
        height="120"
        rx="14"
      />
    }
    <rect class="tally" x={ridge_x - 280} y="-190" width="560" height="380" rx="70"/>
    <text id="tally" x={ridge_x} y="92">"{count}"</text>
  </g>
}
