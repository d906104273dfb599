// The backdrop: a river at dusk, seen over the boat's rail. It runs well past the scene's edges, so
// that it fills a window of any shape.
import random
import ./places { height, width }

const horizon = 292
const lantern_sag = 34

const star_path: Text = stars()

// Each star is a line of no length, which a round cap turns into a dot.
fn stars() -> Text {
  var rng = random.new(1856), path = ""
  for _ in 0..520 {
    path.add("M {rng.between(-700, 1900)} {rng.between(-700, 150)} h 0 ")
  }

  path
}

// A bank of trees that repeats every scene's width, so that it can slide by without a seam.
fn bank(seed: Int, tallest: Int) -> Text {
  var path = "M -1200 {horizon + 1} v -8 "
  for _ in 0..4 {
    var rng = random.new(seed)
    for _ in 0..15 {
      crown = rng.between(24, 56)
      path.add("q {crown / 2} {-rng.between(6, tallest)} {crown} 0 ")
      path.add("q {(80 - crown) / 2} {-rng.between(6, tallest)} {80 - crown} 0 ")
    }
  }

  path + "v 8 Z"
}

pub view River() {
  <svg viewBox="0 0 {width} {height}" aria-hidden="true">
    <defs>
      <linearGradient id="sky" gradientUnits="userSpaceOnUse" x2="0" y1="-120" y2={horizon}>
        <stop offset="0" stop-color="#0c0e29"/>
        <stop offset="0.45" stop-color="#25214f"/>
        <stop offset="0.78" stop-color="#62335f"/>
        <stop offset="1" stop-color="#d9745a"/>
      </linearGradient>
      <linearGradient id="water" x2="0" y2="1">
        <stop offset="0" stop-color="#7c4559"/>
        <stop offset="0.3" stop-color="#2b2549"/>
        <stop offset="1" stop-color="#12132b"/>
      </linearGradient>
    </defs>
    <rect x="-1200" y="-2000" width="3600" height={2000 + horizon} fill="url(#sky)"/>
    <path class="stars" d={star_path}/>
    <circle class="moon" cx="1085" cy="172" r="30"/>
    <rect x="-1200" y={horizon} width="3600" height="190" fill="url(#water)"/>
    <path class="bank far" d={bank(3, 60)}/>
    <path class="bank near" d={bank(8, 26)}/>
    for row in 0..5 {
      <path class="ripples" d="M {-1200 - row * 53} {horizon + 7 + row * (row + 7)} H 3600"/>
    }
    <Deck/>
  </svg>
}

view Deck() {
  <path class="balusters" d="M -1200 414 H 2400"/>
  <path class="rail" d="M -1200 358 H 2400"/>
  <rect class="bulwark" x="-1200" y="392" width="3600" height="90"/>
  <path class="panels" d="M -1200 430 H 2400"/>
  <rect class="planks" x="-1200" y="467" width="3600" height="15"/>
  <Lanterns/>
}

// A string of lamps hangs from the chimney, and runs off both sides of the picture.
view Lanterns() {
  for span in -1..2 {
    <g transform="translate({130 + span * 1200} 92)">
      <path class="wire" d="M 0 0 Q 600 {2 * lantern_sag} 1200 0"/>
      for step in 1..24 {
        <circle
          class="lantern"
          cx={step * 50}
          cy={4 + lantern_sag * step * (24 - step) / 144}
          r="3"
        />
      }
    </g>
  }
}
