// The performance from left to right: each note in the color of its verdict, over the pressure.
import ../rules/log { Logbook, Stroke }
import ../rules/notes { note_count }
import ../rules/units { psi, ticks_per_second }
import ../rules/verdict { Verdict }
import ../rules/whistle { voiced_pressure }

pub view Chart(log: Logbook) {
  live from = log.oldest_kept()
  live length = log.length - @from
  live seconds = (F64(@length) / F64(ticks_per_second)).to_fixed(1)

  <figure>
    <div class="plot">
      <span>"Notes"</span>
      <svg
        class="notes"
        viewBox="{@from} 0 {@length} {note_count + 1}"
        preserveAspectRatio="none"
        role="img"
        aria-label="The notes that were played, colored by how they sounded"
      >
        for verdict in Verdict.all {
          <path data-verdict={verdict.name} d={strokes_path(log.strokes, verdict)}/>
        }
      </svg>
      <span>"Supply" <small>"{psi(voiced_pressure)} psi dashed"</small></span>
      <svg
        class="pressure"
        viewBox="{@from} -4 {@length} 104"
        preserveAspectRatio="none"
        role="img"
        aria-label="The pressure that the boiler supplied"
      >
        <path class="trace" d={pressure_path(log)}/>
        <path class="enough" d="M {@from} {100 - psi(voiced_pressure)} H {log.length}"/>
      </svg>
    </div>
    <figcaption>
      for verdict in Verdict.all {
        <span class="share" data-verdict={verdict.name}>
          "{verdict.label} {share(log, verdict)}"
        </span>
      }
      <span class="length">
        if log.overrun() == :too_long {
          "The last {@seconds} seconds"
        } else {
          "{@seconds} seconds"
        }
      </span>
    </figcaption>
  </figure>
}

fn share(log: Logbook, verdict: Verdict) -> Text {
  percent = log.percent_judged(verdict)
  if percent == 0 and log.ticks_judged(verdict) > 0 { "under 1%" } else { "{percent}%" }
}

fn strokes_path(strokes: [Stroke], verdict: Verdict) -> Text {
  strokes
    .filter(stroke => stroke.verdict == verdict)
    .map(stroke => "M{stroke.start} {note_count - stroke.note}H{stroke.end}")
    .join("")
}

// The area under the readings, with no pressure at the bottom and 100 psi at the top.
fn pressure_path(log: Logbook) -> Text {
  points = log.readings
    .filter(reading => reading.at < log.length)
    .map(reading => "L{reading.at} {100 - psi(reading.pressure)}")
    .join("")
  "M{log.oldest_kept()} 100{points}H{log.length}V100Z"
}
