// The picture of the organ on the boat's top deck.
import ./boiler_room { BoilerRoom }
import ./places { height, width }
import ./plumes { Plumes }
import ./rank { Rank }
import ./river { River }

pub view Scene() {
  <div class="scene">
    <River/>
    <Plumes/>
    <svg
      viewBox="0 0 {width} {height}"
      role="img"
      aria-label="A boiler feeds 32 brass whistles along a branching pipe"
    >
      <defs>
        <Metal id="brass" dark="#7a4a12" middle="#e9b54c" bright="#fff3c0"/>
        <Metal id="cold-brass" dark="#16295a" middle="#4c86cf" bright="#cfeaff"/>
        <Metal id="enamel" dark="#35090a" middle="#92211e" bright="#cc4a3a"/>
        <Metal id="iron" dark="#0b0a10" middle="#26232e" bright="#55505f"/>
        <radialGradient id="firelight">
          <stop offset="0" stop-color="#ff9a3c" stop-opacity="0.7"/>
          <stop offset="1" stop-color="#ff5a1e" stop-opacity="0"/>
        </radialGradient>
      </defs>
      <Rank/>
      <BoilerRoom/>
    </svg>
  </div>
}

// The shading of an upright cylinder that's lit from the left.
view Metal(id: Literal, dark: Literal, middle: Literal, bright: Literal) {
  <linearGradient id={id}>
    <stop offset="0" stop-color={dark}/>
    <stop offset="0.15" stop-color={middle}/>
    <stop offset="0.32" stop-color={bright}/>
    <stop offset="0.55" stop-color={middle}/>
    <stop offset="1" stop-color={dark}/>
  </linearGradient>
}
