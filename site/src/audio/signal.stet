// The small parts that the synthesizer is built from.
import math { pi }

// White noise from a 32-bit xorshift, which is cheap enough to call for every sample.
pub type Noise { state: u32 = 2_463_534_242 }

pub fn Noise.new() -> Noise { Noise {} }

// Returns a number from -1 to 1.
pub fn Noise.next(edit self) -> F64 {
  @state = @state ^ (@state <<% 13)
  @state = @state ^ (@state >> 17)
  @state = @state ^ (@state <<% 5)
  F64(@state) / 2_147_483_648.0 - 1.0
}

// A state-variable filter that passes a band around one frequency. That has to be under a sixth of
// the sample rate, or the filter runs away.
pub type BandPass { tuning: F64, damping: F64, low: F64 = 0.0, band: F64 = 0.0 }

pub fn BandPass.new(frequency: F64, sharpness: F64, rate: F64) -> BandPass {
  BandPass { tuning: 2.0 * (pi * min(frequency / rate, 1.0 / 7.0)).sin(), damping: 1.0 / sharpness }
}

pub fn BandPass.next(edit self, input: F64) -> F64 {
  @low += @tuning * @band
  @band += @tuning * (input - @low - @damping * @band)
  @band * @damping
}

// The sound that comes back from a bank of the river, later and duller.
pub type Echo { line: List<F64>, at: Int = 0, dulled: F64 = 0.0 }

pub fn Echo.new(seconds: F64, rate: F64) -> Echo {
  Echo { line: List.filled((seconds * rate).to_int_clamped(1, 1_000_000), 0.0) }
}

pub fn Echo.next(edit self, input: F64) -> F64 {
  @dulled += 0.25 * (@line[@at] - @dulled)
  @line[@at] = input + 0.3 * @dulled
  @at = (@at + 1) % @line.size
  @dulled
}

// How far a value that settles in about `settling` seconds moves toward its target in `seconds`.
pub fn easing(seconds: F64, settling: F64) -> F64 { 1.0 - (-seconds / settling).exp() }

// Leaves a quiet signal almost as it is, and keeps a loud one between -1 and 1.
pub fn limit(sample: F64) -> F64 { sample / (1.0 + sample * sample).sqrt() }
