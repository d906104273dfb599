// What the pipes should do, written plainly for the claims of flow.stet. None of it is built.
import ./notes { Note, appetite, greatest_appetite, note_count }
import ./pipes { Pipe, Refit, pipe_loss, route }
import ./units { Pressure }

// The pressures at the first `count` whistles. Each gets what the nearer ones leave.
pub spec fn served(supply: Pressure, open: [Note], refit: Refit, count: Int) -> [Pressure] {
  require 0 <= count <= note_count
  claim result.size == count

  if count == 0 { return [] }
  note = count - 1
  nearer = served(supply, open, refit, note)
  nearer + [if open.has(note) { left_after(route(note), supply, refit, nearer) } else { 0 }]
}

// The pressure that's left beyond some pipes, while they carry steam for the nearer whistles.
pub spec fn left_after(
  pipes: [Pipe],
  supply: Pressure,
  refit: Refit,
  nearer: [Pressure],
) -> Pressure {
  require nearer.size <= note_count
  claim result <= supply

  max(0, supply - pipes.sum(pipe => pipe_loss(refit, pipe, carried(pipe, nearer))))
}

// The steam that a pipe carries for the first few whistles, given their pressures.
pub spec fn carried(pipe: Pipe, pressures: [Pressure]) -> Int {
  require pressures.size <= note_count
  claim 0 <= result <= greatest_appetite * pressures.size

  if pressures.is_empty() { return 0 }
  note = pressures.size - 1
  carried(pipe, pressures[..note])
    + (if route(note).has(pipe) { appetite(note, pressures[note]) } else { 0 })
}

// The steam that a pipe cost the first `count` whistles.
pub spec fn cost(pipe: Pipe, supply: Pressure, open: [Note], refit: Refit, count: Int) -> Int {
  require 0 <= count <= note_count
  claim result <= greatest_appetite * count

  if count == 0 { return 0 }
  note = count - 1
  nearer = served(supply, open, refit, note)
  cost(pipe, supply, open, refit, note)
    + (if open.has(note) { toll(pipe, note, supply, refit, nearer) } else { 0 })
}

// The steam that a pipe costs one whistle. That's what the whistle would take at the pressure where
// the pipe begins, less what it would take at the pressure where the pipe ends.
pub spec fn toll(
  pipe: Pipe,
  note: Note,
  supply: Pressure,
  refit: Refit,
  nearer: [Pressure],
) -> Int {
  require nearer.size <= note_count

  if not route(note).has(pipe) { return 0 }
  appetite(note, left_after(upstream(pipe), supply, refit, nearer))
    - appetite(note, left_after(upstream(pipe) + [pipe], supply, refit, nearer))
}

// The pipes that lie between the boiler and this one.
pub spec fn upstream(pipe: Pipe) -> [Pipe] {
  match pipe {
    :main => []
    :bass | :midship => [:main]
    :tenor | :aft => [:main, :midship]
    :alto | :treble => [:main, :midship, :aft]
  }
}

// The steam that the first `count` whistles would take, if the pipes lost no pressure.
pub spec fn demand(supply: Pressure, open: [Note], count: Int) -> Int {
  require 0 <= count <= note_count

  if count == 0 { return 0 }
  note = count - 1
  demand(supply, open, note) + (if open.has(note) { appetite(note, supply) } else { 0 })
}

// How many of the first `count` whistles are open, and draw through this pipe.
pub spec fn sharers(pipe: Pipe, open: [Note], count: Int) -> Int {
  require 0 <= count <= note_count
  claim result >= 0

  if count == 0 { return 0 }
  note = count - 1
  sharers(pipe, open, note) + (if open.has(note) and route(note).has(pipe) { 1 } else { 0 })
}

pub proof fn served_in_order(supply: Pressure, open: [Note], refit: Refit, few: Int, more: Int) {
  require 0 <= few <= more <= note_count
  claim served(supply, open, refit, more)[..few] == served(supply, open, refit, few)

  if few < more { served_in_order(supply, open, refit, few, more - 1) }
}

pub proof fn only_nearer_valves_count(
  supply: Pressure,
  open: [Note],
  other: [Note],
  refit: Refit,
  count: Int,
) {
  require 0 <= count <= note_count
  require every note in 0..count { open.has(note) == other.has(note) }
  claim served(supply, open, refit, count) == served(supply, other, refit, count)

  if count > 0 {
    only_nearer_valves_count(supply, open, other, refit, count - 1)
  }
}

pub proof fn losses_only_grow(
  pipe: Pipe,
  supply: Pressure,
  open: [Note],
  refit: Refit,
  few: Int,
  more: Int,
) {
  require 0 <= few <= more <= note_count
  claim pipe_loss(refit, pipe, carried(pipe, served(supply, open, refit, few)))
    <= pipe_loss(refit, pipe, carried(pipe, served(supply, open, refit, more)))

  if few < more { losses_only_grow(pipe, supply, open, refit, few, more - 1) }
}

pub proof fn unshared_pipe_costs_nothing(
  pipe: Pipe,
  supply: Pressure,
  open: [Note],
  refit: Refit,
  count: Int,
) {
  require 0 <= count <= note_count
  claim if sharers(pipe, open, count) == 0 {
    carried(pipe, served(supply, open, refit, count)) == 0
  }

  claim if sharers(pipe, open, count) <= 1 { cost(pipe, supply, open, refit, count) == 0 }

  if count > 0 {
    unshared_pipe_costs_nothing(pipe, supply, open, refit, count - 1)
  }
}
