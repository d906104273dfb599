// The boiler, with its gauge, its firebox and its safety valve.
import ../rules/fire { full_grate }
import ../rules/units { Pressure, psi, top_pressure }
import ../rules/whistle { voiced_pressure }
import ../session
import ./places

const dial_degrees = 270.0
const dial_radius = 31.0

pub view BoilerRoom() {
  <g transform="translate({places.boiler_x} 0)">
    <Chimney/>
    <SafetyValve/>
    <path class="shell" d="M -74 468 V 240 q 0 -46 74 -48 q 74 2 74 48 V 468 Z"/>
    for y in [238, 350, 460] {
      <rect class="brass" x="-77" y={y} width="154" height="9" rx="2"/>
      <path class="rivets" d="M -68 {y + 4}.5 H 70"/>
    }
    <Gauge pressure={session.organ.boiler.pressure()}/>
    <Firebox/>
  </g>
}

view Chimney() {
  <rect class="iron" x="-19" y="74" width="38" height="124"/>
  <path
    class="brass"
    d="M -19 80 L -33 46 l 13 12 l 3 -17 l 10 15 l 7 -18 l 7 18 l 10 -15 l 3 17 l 13 -12 L 19 80 Z"
  />
  <rect class="brass" x="-22" y="80" width="44" height="6" rx="2"/>
  <rect class="brass" x="-24" y="186" width="48" height="10" rx="3"/>
}

view SafetyValve() {
  <g transform="translate({places.safety_valve.x - places.boiler_x} {places.safety_valve.y})">
    <rect class="brass" x="-6" y="6" width="12" height="32"/>
    <g class="weight" class.lifted={session.latest.blown_off > 0}>
      <path class="arm" d="M -10 4 H 30"/>
      <circle class="brass" cx="28" cy="6" r="6"/>
    </g>
  </g>
}

// Clockwise from straight up.
fn needle_degrees(pressure: Pressure) -> F64 {
  dial_degrees * (F64(pressure) / F64(top_pressure) - 0.5)
}

fn dial_point(pressure: Pressure) -> Text {
  angle = needle_degrees(pressure).to_radians()
  "{dial_radius * angle.sin()} {-dial_radius * angle.cos()}"
}

fn dial_arc(from: Pressure, to: Pressure) -> Text {
  "M {dial_point(from)} A {dial_radius} {dial_radius} 0 0 1 {dial_point(to)}"
}

view Gauge(pressure: Pressure) {
  <g class="gauge" transform="translate(0 298)">
    <circle class="brass" r="46"/>
    <circle class="face" r="40"/>
    <path class="zone low" d={dial_arc(0, 450)}/>
    <path class="zone weak" d={dial_arc(450, voiced_pressure)}/>
    <path class="zone good" d={dial_arc(voiced_pressure, top_pressure)}/>
    for mark in 0..=10 {
      <path class="mark" d="M 0 -38 v 10" transform="rotate({needle_degrees(mark * 100)})"/>
    }
    <text class="figure" y="24">"{psi(pressure)}"</text>
    <text class="unit" y="34">"psi"</text>
    <path
      class="needle"
      d="M -3 5 L 0 -34 L 3 5 Z"
      transform="rotate({needle_degrees(pressure).to_fixed(1)})"
    />
    <circle class="brass" r="4.5"/>
  </g>
}

view Firebox() {
  live heat = (F64(session.organ.fire.coal) / F64(full_grate)).sqrt().round_to(2)

  <g transform="translate(0 448)">
    <circle class="glow" cy="-30" r="130" opacity={0.25 + 0.75 * @heat}/>
    <path class="hearth" d="M -44 0 V -44 q 0 -32 44 -32 q 44 0 44 32 V 0 Z"/>
    <g class="flames" transform="scale(1 {0.2 + 0.8 * @heat})">
      for x in [-25, 25, 0] {
        <g transform="translate({x} 0)">
          <path
            class="flame"
            d="M -16 0 C -22 -24 -4 -36 0 {x.abs() / 2 - 70} C 6 -36 22 -24 16 0 Z"
          />
          <path class="flame core" d="M -8 0 C -12 -14 -2 -20 0 -36 C 3 -20 12 -14 8 0 Z"/>
        </g>
      }
    </g>
    <g class="door" class.open={session.organ.fire.is_door_open()}>
      <path d="M -44 0 V -44 q 0 -32 44 -32 q 44 0 44 32 V 0 Z M -22 0 V -72 M 0 0 V -76 M 22 0 V -72"/>
    </g>
  </g>
}
