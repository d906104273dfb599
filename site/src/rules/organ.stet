// The whole instrument, which moves a tick at a time.
import json { Json }
import ./boiler { Boiler, Charge, keeps_books, pressure_of }
import ./fire { Fire }
import ./flow { Flow, share }
import ./notes { Note, appetite, minimum_pressure, note_count }
import ./pipes { Pipe, Refit }
import ./plumbing { carried, sharers }
import ./units { Pressure, Units }
import ./whistle { Voice, Whistle }

const starting_pressure = 850
const starting_warmth = 8500
pub const ticks_to_drain = 120

pub type DrainTicks = Int where 0 <= it <= ticks_to_drain

pub type Organ {
  pub readonly boiler: Boiler,
  pub readonly fire: Fire = Fire(),
  pub readonly whistles: List<Whistle>,
  pub readonly refit: Refit = Refit(),
  pub readonly water_shed: Units = 0,
  drain_ticks: DrainTicks = 0,
}
  claim @whistles.size == note_count
  // All that has condensed is lying in a whistle, or has been spat or drained out of one.
  claim @boiler.condensed == @whistles.sum(whistle => whistle.water) + @water_shed
  // The books are never rewound, and nothing but the player's own refit changes the pipes.
  claim every method {
    keeps_books(old @boiler, @boiler) and @water_shed >= old @water_shed
  }
  claim every method except [toggle_width, fit] { @refit == old @refit }

// How the organ stood at one moment. It leaves out the books and the pipes, which never go back.
pub data Condition { charge: Charge, fire: Fire, whistles: List<Whistle>, drain_ticks: DrainTicks }
  where whistles.size == note_count

pub Condition is Json { charge as "steam_in_boiler" }

// What happened in one tick. `supply` is the pressure that was offered to the pipes, and
// `blown_off` is the steam that the safety valve let go.
pub data Tick { supply: Pressure, flow: Flow, voices: List<Voice>, blown_off: Units }

pub type Chore = stoke | drain
pub Chore is Json

pub fn Organ.new() -> Organ {
  Organ {
    boiler: Boiler(starting_pressure),
    whistles: List.filled(note_count, Whistle { warmth: starting_warmth, water: 0 }),
  }
}

pub fn Organ.condition(self) -> Condition {
  Condition { charge: @boiler.stored, fire: @fire, whistles: @whistles, drain_ticks: @drain_ticks }
}

pub fn Organ.put_back(edit self, condition: Condition) {
  // All that the organ has is as it was, apart from its books and its pipes.
  claim @boiler.stored == condition.charge and @fire == condition.fire
  claim @whistles == condition.whistles and @drain_ticks == condition.drain_ticks
  claim @condition() == condition

  // Steam that's put back counts as made, and steam that's taken out as vented. Each whistle's
  // water counts as made and condensed if it's put back, and as drained if it's taken out.
  spec water = water_wanted(old @whistles, condition.whistles, note_count)
  claim @boiler.made == old @boiler.made + max(0, condition.charge - old @boiler.stored) + water
  claim @boiler.vented == old @boiler.vented + max(0, old @boiler.stored - condition.charge)
  claim @boiler.condensed == old @boiler.condensed + water

  @boiler.put_back(condition.charge)
  @fire = condition.fire
  @drain_ticks = condition.drain_ticks
  for note in 0..note_count {
    gained = condition.whistles[note].water - @whistles[note].water
    if gained > 0 { @boiler.supply_water(gained) } else { @water_shed -= gained }
    @whistles[note] = condition.whistles[note]
  }
}

spec fn water_wanted(from: [Whistle], to: [Whistle], count: Int) -> Int {
  require 0 <= count <= min(from.size, to.size)

  if count == 0 { return 0 }
  water_wanted(from, to, count - 1) + max(0, to[count - 1].water - from[count - 1].water)
}

pub fn Organ.stoke(edit self) -> Bool { @fire.stoke() }

pub fn Organ.toggle_width(edit self, pipe: Pipe) {
  claim @refit.wide.has(pipe) == (not old @refit.wide.has(pipe) and old @refit.wide.size < 2)

  @refit.toggle(pipe)
}

pub fn Organ.fit(edit self, refit: Refit) {
  claim identical(self, Organ { ..old self, refit })

  @refit = refit
}

pub fn Organ.is_draining(self) -> Bool { @drain_ticks > 0 }

// Opens the drain cocks, which shut again by themselves. Returns false if they're open already.
pub fn Organ.drain(edit self) -> Bool {
  if @is_draining() { return false }
  @drain_ticks = ticks_to_drain
  true
}

// Returns false if the chore can't be done just now.
pub fn Organ.attend(edit self, chore: Chore) -> Bool {
  claim result == if chore == :stoke { old @fire.can_stoke() } else { not old @is_draining() }
  claim result or identical(self, old self)
  claim if result and chore == :stoke { @fire.coal > old @fire.coal }
  claim if result and chore == :drain { @is_draining() }

  match chore {
    :stoke => @stoke()
    :drain => @drain()
  }
}

// A tick in which time stands still for the organ, so no steam moves.
pub fn Organ.still_tick(self) -> Tick {
  claim result.voices.size == note_count and every voice in result.voices { voice == :shut }

  supply = if @is_draining() { past_open_cocks(@boiler.pressure()) } else { @boiler.pressure() }
  Tick {
    supply,
    flow: share(supply, [], @refit),
    voices: List.filled(note_count, Voice.shut),
    blown_off: 0,
  }
}

pub fn Organ.tick(edit self, open: [Note]) -> Tick {
  claim result.voices.size == note_count and result.flow.pressures.size == note_count

  // A whistle speaks just when its valve is open and more than its minimum pressure reaches it.
  claim every note in 0..note_count {
    (result.voices[note] is :speaking(_))
      == (open.has(note) and result.flow.pressures[note] > minimum_pressure(note))
  }

  claim every note in 0..note_count { (result.voices[note] == :shut) == not open.has(note) }

  // Unless the cocks warm and dry it first, an open whistle sounds as its own brass and water say.
  claim every note in open {
    old @is_draining()
      or result.voices[note] == old @whistles[note].voice(note, result.flow.pressures[note])
  }

  // With the cocks shut, an idle whistle cools and keeps its water, and one that's played doesn't
  // cool.
  claim every note in 0..note_count {
    old @is_draining() or has_aged(old @whistles[note], @whistles[note], open.has(note))
  }

  // A cold whistle that speaks gets warmer, and one that's idle collects water until it's full.
  claim every note in 0..note_count {
    old @is_draining()
      or feels_cold(old @whistles[note], @whistles[note], result.voices[note], result.supply)
  }

  // The fire's steam comes in first, and the safety valve lets go of all that's over 100 psi. Open
  // cocks then vent a thousandth of what the boiler holds.
  spec made = old @fire.steam(old @boiler.pressure())
  spec raised = min(old @boiler.stored + made, 500_000)
  spec on_hand = if old @is_draining() { raised - raised / 1000 } else { raised }
  claim @boiler.made == old @boiler.made + made
  claim result.blown_off == old @boiler.stored + made - raised

  // The pipes are offered the boiler's pressure, less a third while the cocks are open.
  claim result.supply
    == if old @is_draining() { pressure_of(on_hand) * 2 / 3 } else { pressure_of(on_hand) }
  claim result.flow == share(result.supply, open, @refit) and @refit == old @refit

  // The boiler pays for all that the main carries, and for at most a unit at each shut valve.
  claim 0
    <= on_hand - result.flow.loads[Int(Pipe.main)] - @boiler.stored
    <= note_count - sharers(:main, open, note_count)

  blown_off = @boiler.raise(@fire.burn(@boiler.pressure()))
  supply = if @is_draining() { @run_drains() } else { @boiler.pressure() }
  flow = share(supply, open, @refit)
  spec before = @boiler.stored
  spec untouched = @whistles
  var voices = List<Voice>()
  for note in 0..note_count {
    // The boiler holds far more than all the whistles can take in a tick.
    invariant @boiler.stored >= (note_count - note) * supply
    invariant voices.size == note
    invariant every done in 0..note {
      voices[done]
        == if open.has(done) { untouched[done].voice(done, flow.pressures[done]) } else { :shut }
    }

    invariant every done in 0..note { has_aged(untouched[done], @whistles[done], open.has(done)) }
    invariant every done in 0..note {
      feels_cold(untouched[done], @whistles[done], voices[done], supply)
    }

    invariant every later in note..note_count { @whistles[later] == untouched[later] }
    invariant every done in 0..note {
      (voices[done] is :speaking(_))
        == (open.has(done) and flow.pressures[done] > minimum_pressure(done))
    }

    invariant 0
      <= before - carried(:main, flow.pressures[..note]) - @boiler.stored
      <= note - sharers(:main, open, note)

    if open.has(note) {
      voices.push(@sound(note, flow.pressures[note]))
    } else {
      @boiler.condense(@whistles[note].rest(supply))
      voices.push(:shut)
    }
  }

  prove flow.pressures[..note_count] == flow.pressures
  Tick { supply, flow, voices, blown_off }
}

spec fn has_aged(before: Whistle, after: Whistle, is_open: Bool) -> Bool {
  if is_open { return after.warmth >= before.warmth }
  (after.warmth < before.warmth or after.warmth == 0) and after.water >= before.water
}

spec fn feels_cold(before: Whistle, after: Whistle, voice: Voice, supply: Pressure) -> Bool {
  match voice {
    :speaking(_) => before.warmth >= 8000 or after.warmth > before.warmth
    :shut => before.warmth > 5000 or supply == 0 or after.water == min(2000, before.water + 1)
    :choked(_) => true
  }
}

// Blows steam through the cocks for a tick, and returns the pressure that they leave for the pipes.
fn Organ.run_drains(edit self) -> Pressure {
  proved require @is_draining()
  claim result == @boiler.pressure() * 2 / 3
  claim @boiler.stored == old @boiler.stored - old @boiler.pressure() / 2

  @drain_ticks -= 1
  @boiler.vent(@boiler.pressure() / 2)
  for note in 0..note_count { @water_shed += @whistles[note].drain() }
  past_open_cocks(@boiler.pressure())
}

fn past_open_cocks(pressure: Pressure) -> Pressure { pressure * 2 / 3 }

fn Organ.sound(edit self, note: Note, pressure: Pressure) -> Voice {
  proved require pressure <= @boiler.stored

  // The steam that a whistle uses comes out of the boiler.
  claim @boiler.stored == old @boiler.stored - appetite(note, pressure)

  voice = @whistles[note].voice(note, pressure)
  steam = appetite(note, pressure)
  condensed = @whistles[note].blow(steam, pressure)
  @boiler.condense(condensed)
  @boiler.vent(steam - condensed)
  if voice is :speaking(_) { @water_shed += @whistles[note].spit() }
  voice
}
