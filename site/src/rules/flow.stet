// How a tick's steam is shared among the open valves. The nearest whistle is served first, and
// each one after it gets the pressure that's left in the pipes on its route.
import ./notes { Note, appetite, note_count }
import ./pipes { Pipe, Refit, pipe_count, pipe_loss, route }
import ./plumbing { carried, cost, left_after, served, toll, upstream }
import ./units { Pressure, Units }

// An amount of steam for each pipe, in the order of `Pipe.all`.
pub type ByPipe = List<Units> where it.size == pipe_count

pub fn nothing_by_pipe() -> ByPipe {
  claim every amount in result { amount == 0 }
  claim result.sum() == 0

  List.filled(pipe_count, 0)
}

// `loads` is the steam that each pipe carries. `shortfalls` is the steam that whistles went
// without because of the pressure that was lost in each pipe.
pub data Flow { pressures: List<Pressure>, loads: ByPipe, shortfalls: ByPipe }

// Finds the pressure at each whistle, which is 0 where the valve is shut.
pub fn share(supply: Pressure, open: [Note], refit: Refit) -> Flow {
  claim result.pressures.size == note_count
  claim every note in 0..note_count {
    result.pressures[note] <= supply and (open.has(note) or result.pressures[note] == 0)
  }

  // The nearest open whistle gets all the pressure, however many are open beyond it.
  claim every note in open {
    if open.all(other => other >= note) { result.pressures[note] == supply }
  }

  // Each pressure, load and shortfall is just what plumbing.stet says.
  claim result.pressures == served(supply, open, refit, note_count)
  claim every pipe: Pipe { result.loads[Int(pipe)] == carried(pipe, result.pressures) }
  claim every pipe: Pipe {
    result.shortfalls[Int(pipe)] == cost(pipe, supply, open, refit, note_count)
  }

  var flow = Flow { pressures: [], loads: nothing_by_pipe(), shortfalls: nothing_by_pipe() }
  for note in 0..note_count {
    invariant if open.all(other => other >= note) { flow.loads.all(load => load == 0) }
    invariant flow.pressures == served(supply, open, refit, note)
    invariant every pipe: Pipe { flow.loads[Int(pipe)] == carried(pipe, flow.pressures) }
    invariant every pipe: Pipe {
      flow.shortfalls[Int(pipe)] == cost(pipe, supply, open, refit, note)
    }

    pressure = if open.has(note) { flow.serve(note, supply, refit) } else { 0 }
    flow.pressures.push(pressure)
  }

  flow
}

// Follows the steam to one whistle, and returns the pressure that reaches it.
fn Flow.serve(edit self, note: Note, supply: Pressure, refit: Refit) -> Pressure {
  proved require @pressures.size == note
  proved require every pipe: Pipe { @loads[Int(pipe)] == carried(pipe, @pressures) }

  // The whistle gets whatever pressure the nearer ones leave.
  claim result == left_after(route(note), supply, refit, @pressures)

  claim if old @loads.all(load => load == 0) { result == supply }

  // Its own steam then loads just the pipes that feed it.
  claim every pipe: Pipe {
    @loads[Int(pipe)]
      == old @loads[Int(pipe)] + (if route(note).has(pipe) { appetite(note, result) } else { 0 })
  }

  // All the steam that it goes without is put down to those pipes, and none to any other.
  claim @shortfalls.sum() == old @shortfalls.sum() + appetite(note, supply) - appetite(note, result)
  claim every pipe: Pipe {
    @shortfalls[Int(pipe)]
      == old @shortfalls[Int(pipe)] + toll(pipe, note, supply, refit, @pressures)
  }

  claim @pressures == old @pressures

  var pressure = supply
  for index, pipe in Pipe.all {
    invariant pressure == left_after(passed(note, index), supply, refit, @pressures)
    invariant every other: Pipe {
      @shortfalls[Int(other)]
        == old @shortfalls[Int(other)]
          + (if Int(other) < index { toll(other, note, supply, refit, @pressures) } else { 0 })
    }

    if not pipe.feeds(note) { continue }
    left = max(0, pressure - refit.loss(pipe, @loads[index]))
    @shortfalls[index] += appetite(note, pressure) - appetite(note, left)
    pressure = left
  }

  for index, pipe in Pipe.all {
    if pipe.feeds(note) { @loads[index] += appetite(note, pressure) }
  }

  pressure
}

// The part of a whistle's route that lies among the first `count` of the pipes.
spec fn passed(note: Note, count: Int) -> [Pipe] { route(note).filter(pipe => Int(pipe) < count) }
