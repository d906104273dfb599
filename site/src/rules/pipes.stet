// The branching pipe. A trunk runs aft from the boiler, and four branches feed eight whistles each.
//
//               bass       tenor      alto       treble
//                |          |          |          |
//     boiler ----+----------+----------+----------'
//           main   midship      aft
import json { Json }
import ./notes { Note }
import ./units { Units }

// A pipe feeds the notes from `first` up to but not including `end`. Each is listed after the pipes
// that feed it, so a whistle's route is in the order that the steam takes.
pub table Pipe | label: Str      | first: Int | end: Int | resistance: Int {
  main         | "Main"          | 0          | 32       | 14
  bass         | "Bass branch"   | 0          | 8        | 70
  midship      | "Midship run"   | 8          | 32       | 36
  tenor        | "Tenor branch"  | 8          | 16       | 90
  aft          | "Aft run"       | 16         | 32       | 130
  alto         | "Alto branch"   | 16         | 24       | 130
  treble       | "Treble branch" | 24         | 32       | 260
}

pub Pipe is Json

pub const pipe_count = 7

claim Pipe.all.size == pipe_count

pub fn Pipe.feeds(self, note: Note) -> Bool {
  claim result == route(note).has(self)

  @first <= note < @end
}

// The way to a whistle, read off the drawing above. Claims use this in place of `feeds`, so that
// they can't share a slip in the table.
pub spec fn route(note: Note) -> [Pipe] {
  match note {
    0..=7 => [:main, :bass]
    8..=15 => [:main, :midship, :tenor]
    16..=23 => [:main, :midship, :aft, :alto]
    else => [:main, :midship, :aft, :treble]
  }
}

// The boat carries only enough wide bore to replace this many pipes.
pub const most_wide_pipes = 2

pub type Refit { pub readonly wide: List<Pipe> = [] }
  claim @wide.size <= 2
  claim @wide.size < 2 or @wide[0] != @wide[1]

pub fn Refit.new() -> Refit { Refit {} }

// It's none if there are too many pipes, or one is listed twice.
pub fn Refit.of(take wide: List<Pipe>) -> Refit? {
  claim if result is some(refit) { refit.wide == old wide }

  if wide.size > most_wide_pipes or (wide.size == 2 and wide[0] == wide[1]) { return none }
  Refit { wide }
}

pub fn Refit.without(self, pipes: [Pipe]) -> Refit {
  claim every pipe: Pipe {
    result.wide.has(pipe) == (@wide.has(pipe) and not pipes.has(pipe))
  }

  Refit { wide: @wide.filter(pipe => not pipes.has(pipe)) }
}

pub fn Refit.can_toggle(self, pipe: Pipe) -> Bool {
  @wide.has(pipe) or @wide.size < most_wide_pipes
}

// Widens a pipe if there's bore to spare, or puts a wide one back as it was.
pub fn Refit.toggle(edit self, pipe: Pipe) {
  claim @wide.has(pipe) == (not old @wide.has(pipe) and old @wide.size < 2)
  claim every other: Pipe { other == pipe or @wide.has(other) == old @wide.has(other) }

  if @wide.has(pipe) {
    @wide.retain(other => other != pipe)
  } else if @can_toggle(pipe) {
    @wide.push(pipe)
  }
}

// The pressure that a pipe loses, which grows with the square of the steam that it carries.
pub fn Refit.loss(self, pipe: Pipe, load: Units) -> Units {
  claim if load == 0 { result == 0 }
  claim result == pipe_loss(self, pipe, load)

  load * load * pipe.resistance / (if @wide.has(pipe) { 40_000 } else { 10_000 })
}

// A wide pipe loses a quarter of what a narrow one does.
pub spec fn pipe_loss(refit: Refit, pipe: Pipe, load: Int) -> Int {
  claim result >= 0

  narrow = load * load * pipe.resistance / 10_000
  if refit.wide.has(pipe) { narrow / 4 } else { narrow }
}
