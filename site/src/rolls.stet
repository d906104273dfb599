// The shelf of rolls, and the paper running by while one plays.
import icons { Icon }
import ./rules/notes { note_count }
import ./rules/roll { Roll }
import ./rules/tunes { Tune }
import ./session

// The paper shows this many ticks, and is read this far from its left edge.
const ticks_in_view = 700
const reading_head = 60

pub view Rolls() {
  <div class="rolls">
    if session.recital.piece is some(piece) {
      <span class="title">{piece.title}</span>
      <Paper roll={piece.roll}/>
      <button class="stop" aria-label="Stop the roll" on.click={session.stop_roll()}>"Stop"</button>
    } else {
      <span class="title invitation">"Or let a roll play:"</span>
      for tune in Tune.all {
        <button on.click={session.play_tune(tune)}><Icon name={icons.play}/>{tune.title}</button>
      }
    }
  </div>
}

fn holes_path(roll: Roll) -> Text {
  roll.holes.map(hole => "M{hole.start} {note_count + 1 - hole.note}H{hole.end}").join("")
}

view Paper(roll: Roll) {
  live holes = holes_path(roll)

  <svg
    class="paper"
    viewBox="0 0 {ticks_in_view} {note_count + 3}"
    preserveAspectRatio="none"
    role="img"
    aria-label="The notes and rests that are coming"
  >
    <path
      class="holes"
      d={@holes}
      transform="translate({reading_head - session.recital.position} 0)"
    />
    <path class="head" d="M {reading_head} 0 V {note_count + 3}"/>
  </svg>
}
