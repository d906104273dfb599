// Recording shortfalls, and naming the pipe that's most to blame.
import ./flow { ByPipe, nothing_by_pipe }
import ./pipes { Pipe, pipe_count }
import ./units { Units }

pub type Shortfalls { by_pipe: ByPipe }

pub fn Shortfalls.new() -> Shortfalls {
  claim every pipe: Pipe { result.of_pipe(pipe) == 0 }

  Shortfalls { by_pipe: nothing_by_pipe() }
}

pub fn Shortfalls.of_pipe(self, pipe: Pipe) -> Units { @by_pipe[Int(pipe)] }

pub fn Shortfalls.total(self) -> Int {
  claim result == @sum()

  @by_pipe.sum()
}

pub spec fn Shortfalls.sum(self) -> Int { Pipe.all.sum(pipe => @of_pipe(pipe)) }

pub fn Shortfalls.add(edit self, more: ByPipe) {
  claim every pipe: Pipe { @of_pipe(pipe) == old @of_pipe(pipe) + more[Int(pipe)] }

  for index in 0..pipe_count { @by_pipe[index] += more[index] }
}

pub fn Shortfalls.bottleneck(self) -> Pipe? {
  // It's the pipe with the largest shortfall, and in a tie the one that's listed first.
  claim if result is some(worst) {
    every pipe: Pipe {
      @of_pipe(pipe) < @of_pipe(worst)
        or (@of_pipe(pipe) == @of_pipe(worst) and Int(worst) <= Int(pipe))
    }
  }

  // No pipe is blamed when nothing went short, and one always is when something did.
  claim (result is none) == every pipe: Pipe { @of_pipe(pipe) == 0 }

  var worst = Pipe.main
  for pipe in Pipe.all {
    if @of_pipe(pipe) > @of_pipe(worst) { worst = pipe }
  }

  if @of_pipe(worst) > 0 { worst } else { none }
}

expect Shortfalls().bottleneck() is none
expect Shortfalls { by_pipe: [3, 0, 4, 0, 0, 0, 9] }.bottleneck() == :treble
expect Shortfalls { by_pipe: [3, 0, 9, 0, 9, 0, 0] }.bottleneck() == :midship
