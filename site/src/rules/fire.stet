// The fire under the boiler. It burns down by itself, and is built up a shovel at a time.
import json { Json }
import ./units { Pressure, Units }

const shovelful = 12_000
pub const full_grate = 3 * shovelful
const coal_per_unit = 100

// Each tick burns this fraction of the coal, so a shovelful is mostly gone in fifteen seconds.
const burn_divisor = 800

pub const ticks_to_shovel = 50

// The embers never go out, so a neglected organ is weak but can still be played.
const ember_steam = 60
const ember_pressure = 800

pub type Coal = Int where 0 <= it <= full_grate

type DoorTicks = Int where 0 <= it <= ticks_to_shovel

pub type Fire { pub readonly coal: Coal, door_ticks: DoorTicks }
pub Fire is Json

pub fn Fire.new() -> Fire { Fire { coal: 0, door_ticks: 0 } }

pub fn Fire.is_door_open(self) -> Bool { @door_ticks > 0 }

pub fn Fire.can_stoke(self) -> Bool { not @is_door_open() and @coal <= full_grate - shovelful }

// Throws in a shovelful, or returns false if the last one isn't done or the grate has no room.
pub fn Fire.stoke(edit self) -> Bool {
  claim result == old @can_stoke()
  claim if old @can_stoke() { @coal == old @coal + shovelful } else { identical(self, old self) }

  if not @can_stoke() { return false }
  @coal += shovelful
  @door_ticks = ticks_to_shovel
  true
}

// Burns for a tick, and returns the steam that it raises. An open door lets in cold air and stalls
// the boiler, which is why it pays to stoke between phrases.
pub fn Fire.burn(edit self, pressure: Pressure) -> Units {
  claim result == old @steam(pressure)
  claim old @is_door_open() or @coal < old @coal or @coal == 0

  if @is_door_open() {
    @door_ticks -= 1
    return 0
  }

  steam = @coal / coal_per_unit + (if pressure < ember_pressure { ember_steam } else { 0 })
  @coal -= @coal.ceil_div(burn_divisor)
  steam
}

// There's none while the door is open. Otherwise the coal makes it, and the embers help below 80
// psi.
pub spec fn Fire.steam(self, pressure: Pressure) -> Int {
  if @is_door_open() { 0 } else if pressure < 800 { @coal / 100 + 60 } else { @coal / 100 }
}
