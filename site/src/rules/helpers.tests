// The one way that the rules' tests perform.
import ./log_page { LogPage }
import ./notes { Note }
import ./organ { Chore, Organ, Tick }
import ./performance { KeptRoll, Performance }
import ./pipes { Pipe }
import ./recital { Recital }

// C4, E4 and G4, whose top note sags.
pub const triad: List<Note> = [0, 4, 7]

pub type Keys = List<Note> where it.size <= 4

// Whatever can happen to the organ while no key is down.
pub type Lull = stoke | drain | pause(PauseTicks)
pub type PauseTicks = Int where 0 <= it <= 6100
pub type Lulls = List<Lull> where it.size <= 4

// Some lulls, and then keys that are held. With no keys it's a rest.
pub data Bar { lulls: Lulls = [], keys: Keys, ticks: HeldTicks }
pub type HeldTicks = Int where 1 <= it <= 256
pub type Bars = List<Bar> where it.size <= 3
pub type ManyBars = List<Bar> where it.size <= 6

// The valves that were open in each tick, up to the end of the last note.
pub type Heard = List<List<Note>>

pub data Player { recital: Recital, organ: Organ }

pub fn Player.new(wide: [Pipe] = []) -> Player {
  var organ = Organ()
  for pipe in wide { organ.toggle_width(pipe) }
  Player { recital: Recital(), organ }
}

pub fn Player.page(self) -> read LogPage { @recital.page }
pub fn Player.tick(edit self, held: [Note]) -> Tick { @recital.tick(edit @organ, held) }
pub fn Player.attend(edit self, chore: Chore) { @recital.attend(edit @organ, chore) }
pub fn Player.play_again(edit self) { @recital.play_again(edit @organ) }

pub fn Player.hold(edit self, keys: [Note], ticks: Int) {
  for _ in 0..ticks { _ = @tick(keys) }
}

pub fn Player.pass(edit self, lulls: [Lull]) {
  for lull in lulls {
    match lull {
      :stoke => @attend(:stoke)
      :drain => @attend(:drain)
      :pause(ticks) => @hold([], ticks)
    }
  }
}

pub fn Player.play(edit self, bars: [Bar]) {
  for bar in bars {
    @pass(bar.lulls)
    @hold(bar.keys, bar.ticks)
  }
}

// Plays the bars as a page of their own.
pub fn Player.perform(edit self, bars: [Bar]) {
  @play(bars)
  @recital.finish()
}

// Replays the page until the roll runs out or `limit` ticks have gone by. The player holds `along`
// for the one tick `along_at`.
pub fn Player.replay(
  edit self,
  limit: Int = 10_000,
  along: [Note] = [],
  along_at: Int = 0,
) -> Heard {
  var heard: Heard = []
  @play_again()
  while heard.size < limit and not @recital.has_roll_run_out() {
    voices = @tick(if heard.size == along_at { along } else { [] }).voices
    heard.push(
      List.filled_by(voices.size, note => Note(note)).filter(note => voices[note] != :shut)
    )
  }

  @recital.finish()
  without_last_rest(heard)
}

pub fn without_last_rest(take heard: Heard) -> Heard {
  while heard.last() is some(open) and open.is_empty() { _ = heard.pop() }
  heard
}

// Performs the bars. If they have too long a silence to be kept, their replay takes their place.
pub fn Player.perform_to_keep(edit self, bars: [Bar]) {
  @perform(bars)
  if silences(bars).all(silence => silence <= 6000) { return }
  _ = @replay()
  expect @page().replayed_overrun() == :long_silence
}

pub fn Player.kept(self) -> Performance { @page().to_keep() else panic("it can't be kept") }

// Plays a roll whose id is its name from the rack, and leaves it alone until it runs out.
pub fn Player.play_kept(edit self, name: Str, best: Performance) {
  @recital.play_kept(edit @organ, KeptRoll { id: name, name, best })
  while not @recital.has_roll_run_out() { _ = @tick([]) }
}

// What's kept when the bars are played on a new organ.
pub fn performance_of(bars: [Bar], wide: [Pipe] = []) -> Performance {
  var player = Player(wide: wide)
  player.perform(bars)
  player.kept()
}

// With a tick of the triad first, a performance always has a note, and one that's out of tune.
pub fn after_triad(bars: [Bar]) -> List<Bar> { [Bar { keys: triad, ticks: 1 }] + bars }

// The ticks of silence between each bar that has keys and the next, worked out from the bars alone.
pub fn silences(bars: [Bar]) -> List<Int> {
  var before_keys = List<Int>(), silence = 0
  for bar in bars {
    silence += bar.lulls.sum(lull => if lull is :pause(ticks) { ticks } else { 0 })
    if bar.keys.is_empty() {
      silence += bar.ticks
    } else {
      before_keys.push(silence)
      silence = 0
    }
  }

  if before_keys.is_empty() { [] } else { before_keys[1..] }
}
