// The parts of the map that the player doesn't build.
import ./farm { Farm, carry_limit, ditch_width, height, shed_height, shed_width, width }
import ./geometry { Point }
import ./paths { dots, place, segments }

// Drawings that are used many times. Each is centered on the origin.
pub view Shapes() {
  <defs>
    <pattern id="grass" width="1130" height="870" patternUnits="userSpaceOnUse">
      <path
        class="tuft"
        d="M180 260l-26-50m26 50v-66m0 66l30-48M760 700l-26-50m26 50v-66m0 66l30-48M900 190l-20-40m20 40l22-44"
      />
      <path class="pebble" d="M420 560h1M470 590h1M1040 480h1M560 90h1M120 780h1"/>
    </pattern>
    <g id="leaf">
      <path
        fill="currentColor"
        d="M20 0C50-44 110-56 160-54l-8 30 24-29C226-48 256-24 262 0 254 34 200 58 128 54l8-30-24 28C70 46 40 28 20 0Z"
      />
      <path
        fill="#fff"
        fill-opacity="0.14"
        d="M20 0C50-44 110-56 160-54l-8 30 24-29C226-48 256-24 262 0Z"
      />
      <path stroke="#f4ffc9" stroke-opacity="0.6" stroke-width="7" d="M10 0H246"/>
    </g>
    <g id="crown">
      for angle in [0, 124, 238] {
        <use href="#leaf" transform="rotate({angle})"/>
      }
      for angle in [58, 180, 302] {
        <use href="#leaf" transform="rotate({angle}) scale(0.86)"/>
      }
    </g>
    <g id="bunch" fill="#ffd83d" stroke="#7a5200" stroke-width="9" stroke-linejoin="round">
      for angle in [-34, 0, 34] {
        <path
          transform="translate(-14 -66) rotate({angle})"
          d="M0 0C54 22 68 96 12 142 22 92 12 48-10 10Z"
        />
      }
    </g>
  </defs>
}

pub view Ground(farm: Farm) {
  <rect class="field" width={width} height={height}/>
  <rect fill="url(#grass)" width={width} height={height}/>
  <path class="soil" d={dots(farm.plants)}/>
  <path class="road" d="M230 0V{height}"/>
  <path class="ruts" d="M150 0V{height}M310 0V{height}"/>
}

pub view Ditches(farm: Farm) {
  live course = segments(farm.ditches)

  <path class="bank" stroke-width={ditch_width} d={@course}/>
  <path class="water" d={@course}/>
  <path class="ripples" d={@course}/>
}

pub view Plant(at: Point, is_reached: Bool, has_bunch: Bool) {
  <g class="plant" class.reached={is_reached} transform={place(at)}>
    <circle class="shade" cx="36" cy="48" r="190"/>
    <use href="#crown" transform="rotate({(at.x * 7 + at.y) % 360})"/>
    if has_bunch and is_reached {
      <use class="fruit" href="#bunch" transform="scale(0.85)"/>
    } else if has_bunch {
      <circle class="waiting" r="52"/>
    }
  </g>
}

// The roof covers all of the shed but its dock. Its ridge runs down the middle.
const dock_width = 120
const roof_width = shed_width - dock_width
const roof_top = -shed_height / 2
pub const ridge_x = -shed_width + roof_width / 2

// The cable ends at the loading dock, which is at the origin.
pub view Shed(at: Point) {
  <g class="shed" transform={place(at)}>
    <rect class="yard" x="-1000" y="-760" width="1130" height="2160" rx="120"/>
    <rect
      class="shade"
      x={50 - shed_width}
      y={roof_top + 60}
      width={roof_width}
      height={shed_height}
      rx="30"
    />
    <rect
      class="roof"
      x={-shed_width}
      y={roof_top}
      width={roof_width}
      height={shed_height}
      rx="24"
    />
    <rect
      class="roof-shaded"
      x={ridge_x}
      y={roof_top}
      width={roof_width / 2}
      height={shed_height}
      rx="24"
    />
    <path class="ribs" stroke-width={roof_width} d="M{ridge_x} {roof_top + 40}v{shed_height - 70}"/>
    <path class="ridge" d="M{ridge_x} {roof_top}v{shed_height}"/>
  </g>
}

// It waits on the road, and drives off once the harvest is packed.
pub view Truck(shed: Point, is_leaving: Bool) {
  <g transform="translate(230 {shed.y + 900})">
    <g class="truck" class.leaving={is_leaving}>
      <rect class="shade" x="-100" y="-340" width="260" height="760" rx="50"/>
      <rect class="cab" x="-115" y="-390" width="230" height="230" rx="60"/>
      <path class="windshield" d="M-80-300H80"/>
      <rect class="trailer" x="-130" y="-150" width="260" height="520" rx="24"/>
      <use href="#bunch" y="110" transform="scale(1.05)"/>
    </g>
  </g>
}

pub view ScaleBar() {
  <g class="scale" transform="translate(560 {height - 220})">
    <path d="M0-70V0H{carry_limit}V-70"/>
    <text x={carry_limit / 2} y="-110">"10 m carry"</text>
  </g>
}

// Before there's any cable, this shows where it starts.
pub view Invitation(from: Point, scale: F64) {
  <g class="invitation" transform="{place(from)} scale({scale})">
    <path d="M220 0H1000m-150-110l150 110-150 110"/>
    <text x="240" y="-200">"Click to lay cable"</text>
  </g>
}
