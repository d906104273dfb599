// How a tick's steam is shared among the open valves. The nearest whistle is served first, and
// each one after it gets the pressure that's left in the pipes on its route.
import ./notes { Note, appetite, greatest_appetite, note_count }
import ./pipes { Pipe, Refit, pipe_count, pipe_loss, route }
import ./plumbing { carried, cost, demand, left_after, served, sharers, toll, upstream }
import ./units { Pressure, Units }

// An amount of steam for each pipe, in the order of `Pipe.all`.
pub type ByPipe = List<Units> where it.size == pipe_count

pub fn nothing_by_pipe() -> ByPipe {
  claim every amount in result { amount == 0 }
  claim result.sum() == 0

  List.filled(pipe_count, 0)
}

// `loads` is the steam that each pipe carries. `shortfalls` is the steam that whistles went
// without because of the pressure that was lost in each pipe.
pub data Flow { pressures: List<Pressure>, loads: ByPipe, shortfalls: ByPipe }

// Finds the pressure at each whistle, which is 0 where the valve is shut.
pub fn share(supply: Pressure, open: [Note], refit: Refit) -> Flow {
  claim never panics
  claim result.pressures.size == note_count
  claim every note in 0..note_count {
    result.pressures[note] <= supply and (open.has(note) or result.pressures[note] == 0)
  }

  // The nearest open whistle gets all the pressure, however many are open beyond it.
  claim every note in open {
    if open.all(other => other >= note) { result.pressures[note] == supply }
  }

  // Each pressure, load and shortfall is just what plumbing.stet says.
  claim result.pressures == served(supply, open, refit, note_count)
  claim every pipe: Pipe { result.loads[Int(pipe)] == carried(pipe, result.pressures) }
  claim every pipe: Pipe {
    result.shortfalls[Int(pipe)] == cost(pipe, supply, open, refit, note_count)
  }

  // What the main carries and what's put down to the pipes add up to all that was asked for.
  claim result.loads[Int(Pipe.main)] + result.shortfalls.sum() == demand(supply, open, note_count)

  // A pipe is never blamed unless two open whistles had to share it.
  claim every pipe: Pipe {
    result.shortfalls[Int(pipe)] == 0 or sharers(pipe, open, note_count) >= 2
  } by {
    plumbing.unshared_pipe_costs_nothing(pipe, supply, open, refit, note_count)
  }

  var flow = Flow { pressures: [], loads: nothing_by_pipe(), shortfalls: nothing_by_pipe() }
  for note in 0..note_count {
    invariant if open.all(other => other >= note) { flow.loads.all(load => load == 0) }
    invariant flow.pressures == served(supply, open, refit, note)

    // The pipes carry steam for just the whistles that have been served, as `serve` requires.
    invariant every pipe: Pipe { flow.loads[Int(pipe)] == carried(pipe, flow.pressures) }
    invariant every pipe: Pipe {
      flow.shortfalls[Int(pipe)] == cost(pipe, supply, open, refit, note)
    }

    invariant flow.loads[Int(Pipe.main)] + flow.shortfalls.sum() == demand(supply, open, note)

    pressure = if open.has(note) { flow.serve(note, supply, refit) } else { 0 }
    flow.pressures.push(pressure)
  }

  flow
}

// Opening or shutting farther valves never changes what a whistle gets.
pub proof fn farther_valves_are_not_felt(
  supply: Pressure,
  open: [Note],
  other: [Note],
  refit: Refit,
  note: Note,
) {
  require every nearer in 0..=note { open.has(nearer) == other.has(nearer) }
  claim share(supply, open, refit).pressures[note] == share(supply, other, refit).pressures[note]

  // The two agree as far as this whistle, and serving the rest changes neither.
  plumbing.only_nearer_valves_count(supply, open, other, refit, note + 1)
  plumbing.served_in_order(supply, open, refit, note + 1, note_count)
  plumbing.served_in_order(supply, other, refit, note + 1, note_count)
}

// Along a branch, a farther whistle never gets more than a nearer one that's open.
pub proof fn pressure_falls_along_a_branch(
  supply: Pressure,
  open: [Note],
  refit: Refit,
  near: Note,
  far: Note,
) {
  require near < far and route(near) == route(far) and open.has(near)
  claim share(supply, open, refit).pressures[far] <= share(supply, open, refit).pressures[near]

  plumbing.served_in_order(supply, open, refit, near + 1, note_count)
  plumbing.served_in_order(supply, open, refit, far + 1, note_count)
  prove every pipe: Pipe {
    pipe_loss(refit, pipe, carried(pipe, served(supply, open, refit, near)))
      <= pipe_loss(refit, pipe, carried(pipe, served(supply, open, refit, far)))
  } by {
    plumbing.losses_only_grow(pipe, supply, open, refit, near, far)
  }
}

// Follows the steam to one whistle, and returns the pressure that reaches it.
fn Flow.serve(edit self, note: Note, supply: Pressure, refit: Refit) -> Pressure {
  proved require @pressures.size == note
  proved require every pipe: Pipe { @loads[Int(pipe)] == carried(pipe, @pressures) }
  proved require every amount in @loads { amount <= greatest_appetite * note }
  proved require every amount in @shortfalls { amount <= greatest_appetite * note }
  claim never panics

  // The whistle gets whatever pressure the nearer ones leave.
  claim result == left_after(route(note), supply, refit, @pressures)

  claim if old @loads.all(load => load == 0) { result == supply }

  // Its own steam then loads just the pipes that feed it.
  claim every pipe: Pipe {
    @loads[Int(pipe)]
      == old @loads[Int(pipe)] + (if route(note).has(pipe) { appetite(note, result) } else { 0 })
  }

  // All the steam that it goes without is put down to those pipes, and none to any other.
  claim @shortfalls.sum() == old @shortfalls.sum() + appetite(note, supply) - appetite(note, result)
  claim every pipe: Pipe {
    @shortfalls[Int(pipe)]
      == old @shortfalls[Int(pipe)] + toll(pipe, note, supply, refit, @pressures)
  }

  claim @pressures == old @pressures

  var pressure = supply
  for index, pipe in Pipe.all {
    invariant pressure == left_after(passed(note, index), supply, refit, @pressures)
    invariant every other: Pipe {
      @shortfalls[Int(other)]
        == old @shortfalls[Int(other)]
          + (if Int(other) < index { toll(other, note, supply, refit, @pressures) } else { 0 })
    }

    // The table lists each pipe after those that feed it.
    proof passes_in_order(note, index)
    if not pipe.feeds(note) { continue }
    left = max(0, pressure - refit.loss(pipe, @loads[index]))
    @shortfalls[index] += appetite(note, pressure) - appetite(note, left)
    pressure = left
  }

  for index, pipe in Pipe.all {
    if pipe.feeds(note) { @loads[index] += appetite(note, pressure) }
  }

  pressure
}

// The part of a whistle's route that lies among the first `count` of the pipes.
spec fn passed(note: Note, count: Int) -> [Pipe] { route(note).filter(pipe => Int(pipe) < count) }

proof fn passes_in_order(note: Note, index: Int) {
  require 0 <= index < pipe_count

  spec pipe = Pipe.all[index]
  claim if route(note).has(pipe) {
    passed(note, index) == upstream(pipe) and passed(note, index + 1) == upstream(pipe) + [pipe]
  } else {
    passed(note, index + 1) == passed(note, index)
  }
}
