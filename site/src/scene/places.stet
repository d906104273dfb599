// Where things stand in the scene, which all of its layers share.
import ../rules/notes { Note }
import ../rules/pipes { Pipe }

pub const width = 1200.0
pub const height = 480.0

pub const boiler_x = 130.0
pub const trunk_y = 432.0
pub const manifold_y = 384.0

// A whistle's bell stands above its mouth, where the steam comes out.
pub const mouth_y = 322.0

const notes_per_branch = 8

pub data Point { x: F64, y: F64 }

pub const chimney_top = Point { x: boiler_x, y: 58.0 }
pub const safety_valve = Point { x: 186.0, y: 176.0 }

pub fn whistle_x(note: Note) -> F64 {
  296.0 + 26.0 * F64(note) + 20.0 * F64(note / notes_per_branch)
}

pub fn bell_width(note: Note) -> F64 { 22.0 - 0.27 * F64(note) }

pub fn bell_top(note: Note) -> F64 { mouth_y - 165.0 * (F64(note) / -19.0).exp2() }

// Where the branch that feeds a note leaves the trunk.
fn joint_x(note: Int) -> F64 { whistle_x(Note(note - note % notes_per_branch)) - 22.0 }

fn is_branch(pipe: Pipe) -> Bool { pipe.end - pipe.first == notes_per_branch }

fn trunk_start(pipe: Pipe) -> F64 {
  if pipe == :main { 196.0 } else { joint_x(pipe.first - notes_per_branch) }
}

pub fn branch_end(pipe: Pipe) -> Point {
  Point { x: whistle_x(Note(pipe.end - 1)) + 12.0, y: manifold_y }
}

// An SVG path that runs the way the steam does.
pub fn path(pipe: Pipe) -> Text {
  joint = joint_x(pipe.first)
  branch = "V {manifold_y + 12.0} q 0 -12 12 -12 H {branch_end(pipe).x}"
  match pipe {
    :main | :midship | :aft => "M {trunk_start(pipe)} {trunk_y} H {joint}"
    :bass | :tenor | :alto => "M {joint} {trunk_y} {branch}"
    :treble => "M {trunk_start(pipe)} {trunk_y} H {joint - 12.0} q 12 0 12 -12 {branch}"
  }
}

pub fn label_place(pipe: Pipe) -> Point {
  joint = joint_x(pipe.first)
  if is_branch(pipe) { return Point { x: joint + 112.0, y: manifold_y + 24.0 } }
  Point { x: (trunk_start(pipe) + joint) / 2.0, y: trunk_y + 26.0 }
}

pub const branches: List<Pipe> = Pipe.all.filter(is_branch)

pub fn tee(branch: Pipe) -> Point { Point { x: joint_x(branch.first), y: trunk_y } }
