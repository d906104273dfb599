// The picture of the organ on the boat's top deck.
import ./places { height, width }
import ./rank { Rank }

pub view Scene() {
  <div class="scene">
    <svg
      viewBox="0 0 {width} {height}"
      role="img"
      aria-label="A boiler feeds 32 brass whistles along a branching pipe"
    >
      <defs>
        <Metal id="brass" dark="#7a4a12" middle="#e9b54c" bright="#fff3c0"/>
        <Metal id="cold-brass" dark="#1f3550" middle="#5d8fb4" bright="#d5efff"/>
      </defs>
      <Rank/>
    </svg>
  </div>
}

// The shading of an upright cylinder that's lit from the left.
view Metal(id: Literal, dark: Literal, middle: Literal, bright: Literal) {
  <linearGradient id={id}>
    <stop offset="0" stop-color={dark}/>
    <stop offset="0.15" stop-color={middle}/>
    <stop offset="0.32" stop-color={bright}/>
    <stop offset="0.55" stop-color={middle}/>
    <stop offset="1" stop-color={dark}/>
  </linearGradient>
}
