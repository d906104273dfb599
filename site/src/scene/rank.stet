// The whistles, and the pipes that feed them.
import ../rules/notes { Note, note_count }
import ../rules/pipes { Pipe }
import ../rules/units { psi }
import ../rules/verdict { judge }
import ../rules/whistle { full_cup }
import ../session
import ./places { manifold_y, mouth_y }

// A pipe is drawn at its reddest when it loses this much pressure.
const reddest_loss = 250.0

// A whistle is drawn at its bluest when the cold has made it this flat.
const bluest_cents = 50.0

// The pipe that the log blamed stays marked until the next performance begins.
live bottleneck = if session.recital.is_page_finished and session.recital.piece is none {
  session.recital.page.logbook.shortfalls.bottleneck()
} else {
  none
}

pub view Rank() {
  for note in 0..note_count { <Whistle note={note}/> }
  for pipe in Pipe.all { <PipeRun pipe={pipe}/> }
  for branch in places.branches { <Fittings branch={branch}/> }
}

view Whistle(note: Note) {
  live state = session.organ.whistles[note]
  live verdict = judge(session.latest.voices[note])
  live chill = min(1.0, F64(@state.chill_cents()) / bluest_cents)
  live water = F64(@state.water * 26 / full_cup)
  live half = places.bell_width(note) / 2.0
  live top = places.bell_top(note)
  live bell = "M {-@half} {mouth_y - 5.0} V {@top + 6.0} q 0 -6 6 -6 H {@half - 6.0} q 6 0 6 6"
    + " V {mouth_y - 5.0} Z"
  live cup = "M {-@half} {mouth_y} H {@half} v 5 q 0 12 {-@half} 13 q {-@half} -1 {-@half} -13 Z"

  <g
    class="whistle"
    data-note={notes.name(note)}
    data-verdict={@verdict?.name}
    transform="translate({places.whistle_x(note)} 0)"
  >
    <path class="halo" d={@bell}/>
    <path class="stem" d="M 0 {manifold_y} V {@top - 7.0}"/>
    <circle class="brass" cy={@top - 9.0} r="3.4"/>
    <path class="brass" d="{@bell} {@cup}"/>
    <path class="chill" d="{@bell} {@cup}" opacity={@chill}/>
    <path
      class="band"
      d="M {-@half} {@top + 11.0} H {@half} M {-@half} {mouth_y - 11.0} H {@half}"
    />
    <rect class="glass" x="-4.5" y="343" width="9" height="28" rx="3"/>
    <rect
      class="water"
      class.wet={@state.is_wet()}
      x="-3.5"
      y={370.0 - @water}
      width="7"
      height={@water}
      rx="2"
    />
    <path class="lever" d="M 0 375 h 9"/>
    if @verdict is not none {
      <text class="reading" y={@top - 18.0}>"{psi(session.latest.flow.pressures[note])}"</text>
    }
  </g>
}

view PipeRun(pipe: Pipe) {
  live load = session.latest.flow.loads[Int(pipe)]
  live strain = min(1.0, F64(session.organ.refit.loss(pipe, @load)) / reddest_loss)
  live path = places.path(pipe)
  live label = places.label_place(pipe)
  live words = pipe.label.cut(' ')

  <g
    class="pipe {pipe.name}"
    class.blamed={@bottleneck == pipe}
    class.wide={session.organ.refit.wide.has(pipe)}
  >
    <path class="outline" d={@path}/>
    <path class="copper" d={@path}/>
    <path class="strain" d={@path} opacity={@strain.round_to(2)}/>
    <path class="shine" d={@path}/>
    if @load > 0 { <path class="steam" d={@path}/> }
    <text x={@label.x} y={@label.y}>
      {@words.0}
      if @words.1 is some(kind) { <tspan class="kind">" {kind}"</tspan> }
      if @bottleneck == pipe { " ▲" }
    </text>
  </g>
}

// The tee where a branch leaves the trunk, and the drain cock at its far end.
view Fittings(branch: Pipe) {
  live tee = places.tee(branch)
  live end = places.branch_end(branch)

  if branch != :treble {
    <rect class="fitting" x={@tee.x - 12.0} y={@tee.y - 13.0} width="24" height="26" rx="5"/>
  }
  <g transform="translate({@end.x} {@end.y})">
    <path class="stem" d="M -8 0 v 22"/>
    <path class="cock" class.open={session.organ.is_draining()} d="M -14 16 h 12"/>
    <rect class="fitting" x="-2" y="-9" width="6" height="18" rx="2"/>
  </g>
}
