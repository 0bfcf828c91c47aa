// The convolutional code: constraint length 7 and rate 1/2, with the polynomials 171 and 133
// (octal). Each step shifts one bit into a register, and makes two symbols from it, called x and y.

// The number of earlier bits that a step's symbols depend on. As many zeros follow each frame, so
// that the encoder ends in state 0, where it began.
pub const memory = 6

// A step's bit and the six before it. The newest is bit 0.
pub type Register = Int where 0 <= it < 128

// The polynomials are usually written with the newest bit highest, so these are their mirror
// images.
pub const x_taps = 0b100_1111
pub const y_taps = 0b110_1101

pub fn symbol(register: Register, taps: Register) -> Bool {
  (register & taps).count_ones() % 2 == 1
}

// The number of steps that encode a frame of this many bytes.
pub fn step_count(frame_size: Int) -> Int {
  require 0 <= frame_size <= 1 << 57

  8 * frame_size + memory
}
