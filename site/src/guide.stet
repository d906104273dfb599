// A page of instructions for a new player.
import widgets/dialog { Dialog }
import widgets/shortcuts
import ./orders
import ./rules/notes { minimum_pressure, note_count }
import ./rules/units { exact_psi, psi }
import ./rules/verdict { Verdict, tolerated_cents }
import ./rules/whistle { voiced_pressure }
import ./session

fn meaning(verdict: Verdict) -> Text {
  match verdict {
    :in_tune => "Dry, and within {tolerated_cents} cents of its pitch."
    :cold => "An idle whistle turns blue and goes flat. Playing or draining warms it."
    :sagging => "The pitch falls as the pressure drops below {psi(voiced_pressure)} psi."
    :sputtering => "Water has collected in the glass under a cold whistle."
    :choked => "It only hisses. The lowest whistle needs over {exact_psi(minimum_pressure(0))} psi"
      + " to speak, and the highest over {exact_psi(minimum_pressure(note_count - 1))} psi."
  }
}

pub view Guide() {
  <Dialog class="guide" aria-label="How it works" on.close={session.close_overlay()}>
    <h2 tabindex="-1" autofocus>"How it works"</h2>
    <p>
      "Every whistle draws on one boiler. The nearest is served first, and the farther ones get"
      " whatever pressure is left. The number over a whistle is the psi that reaches it, and its"
      " color says how it sounds."
    </p>
    <dl class="verdicts">
      for verdict in Verdict.all {
        <dt data-verdict={verdict.name}>{verdict.label}</dt>
        <dd>{meaning(verdict)}</dd>
      }
    </dl>
    <p>
      "Do your chores between phrases. The fire makes no steam while its door is open, and the"
      " drain cocks take a third of the pressure. Afterward, read the log to find the pipe that"
      " starved your chords, widen it, and hear them again. A replay puts the organ back as it was"
      " at your first note, but keeps the pipes as you've set them."
    </p>
    <p>
      "Keep a good performance from the log, and it waits in My rolls for you to better it another"
      " day, or to download it for a friend."
    </p>
    <shortcuts.Sheet commands={orders.commands}/>
    <footer>
      <button class="primary" on.click={session.close_overlay()}>"Back to the organ"</button>
    </footer>
  </Dialog>
}
