// What the pipes should do, written plainly for the claims of flow.stet. None of it is built.
import ./notes { Note, appetite, note_count }
import ./pipes { Pipe, Refit, pipe_loss, route }
import ./units { Pressure }

// The pressures at the first `count` whistles. Each gets what the nearer ones leave.
pub spec fn served(supply: Pressure, open: [Note], refit: Refit, count: Int) -> [Pressure] {
  require 0 <= count <= note_count
  claim result.size == count

  if count == 0 { return [] }
  note = count - 1
  nearer = served(supply, open, refit, note)
  nearer + [if open.has(note) { left_after(route(note), supply, refit, nearer) } else { 0 }]
}

// The pressure that's left beyond some pipes, while they carry steam for the nearer whistles.
pub spec fn left_after(
  pipes: [Pipe],
  supply: Pressure,
  refit: Refit,
  nearer: [Pressure],
) -> Pressure {
  require nearer.size <= note_count
  claim result <= supply

  max(0, supply - pipes.sum(pipe => pipe_loss(refit, pipe, carried(pipe, nearer))))
}

// The steam that a pipe carries for the first few whistles, given their pressures.
pub spec fn carried(pipe: Pipe, pressures: [Pressure]) -> Int {
  require pressures.size <= note_count
  claim result >= 0

  if pressures.is_empty() { return 0 }
  note = pressures.size - 1
  carried(pipe, pressures[..note])
    + (if route(note).has(pipe) { appetite(note, pressures[note]) } else { 0 })
}

// The steam that a pipe cost the first `count` whistles.
pub spec fn cost(pipe: Pipe, supply: Pressure, open: [Note], refit: Refit, count: Int) -> Int {
  require 0 <= count <= note_count

  if count == 0 { return 0 }
  note = count - 1
  nearer = served(supply, open, refit, note)
  cost(pipe, supply, open, refit, note)
    + (if open.has(note) { toll(pipe, note, supply, refit, nearer) } else { 0 })
}

// The steam that a pipe costs one whistle. That's what the whistle would take at the pressure where
// the pipe begins, less what it would take at the pressure where the pipe ends.
pub spec fn toll(
  pipe: Pipe,
  note: Note,
  supply: Pressure,
  refit: Refit,
  nearer: [Pressure],
) -> Int {
  require nearer.size <= note_count

  if not route(note).has(pipe) { return 0 }
  appetite(note, left_after(upstream(pipe), supply, refit, nearer))
    - appetite(note, left_after(upstream(pipe) + [pipe], supply, refit, nearer))
}

// The pipes that lie between the boiler and this one.
pub spec fn upstream(pipe: Pipe) -> [Pipe] {
  match pipe {
    :main => []
    :bass | :midship => [:main]
    :tenor | :aft => [:main, :midship]
    :alto | :treble => [:main, :midship, :aft]
  }
}
