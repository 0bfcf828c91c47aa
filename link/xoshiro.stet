// The generator of `random.Rng`, xoshiro256** (prng.di.unimi.it), making a batch of its draws in
// eight lanes at once. Each lane makes one run of the batch, and then jumps to its run in the next.

import random { Rng }

pub const lanes = 8
pub const run_size = 256
pub const batch_size = lanes * run_size

pub type Row = [u64; lanes]

// The four words of each lane's state.
pub data Lanes { a: Row, b: Row, c: Row, d: Row }

// Each lane's word b before each step of its run, and of three steps more. A draw is made from that
// word alone, and four in a row give the whole state.
pub type Trail = [Row; run_size + 3]

pub fn Lanes.new(start: Rng) -> Lanes {
  var rng = copy start
  var state = Lanes { a: [0; lanes], b: [0; lanes], c: [0; lanes], d: [0; lanes] }
  for k in 0..lanes {
    (state.a[k], state.b[k], state.c[k], state.d[k]) = rng.stand_in()
    for _ in 0..run_size { _ = rng.next() }
  }

  state
}

// A generator that starts where the lanes' next batch does.
pub inline fn Lanes.rng(self) -> Rng { rng_of((@a[0], @b[0], @c[0], @d[0])) }

// Returns word b, and takes a step.
pub inline fn Lanes.step(edit self) -> Row {
  before = @b
  for k in 0..lanes {
    (a, b, c, d) = (@a[k], @b[k], @c[k], @d[k])
    @a[k] = a ^ d ^ b
    @b[k] = b ^ c ^ a
    @c[k] = c ^ a ^ (b <<% 17)
    @d[k] = (d ^ b).rotate_left(45)
  }

  before
}

// The draw for a word b, which is (5b rotated by 7) times 9. Vectors multiply slowly.
pub inline fn draw(b: u64) -> u64 {
  rotated = (b +% (b <<% 2)).rotate_left(7)
  rotated +% (rotated <<% 3)
}

// A step is linear, so the state after a batch's steps is the XOR of some of the first 256 states.
// These bits say which: they're x^2048, modulo the step's characteristic polynomial.
const jump_polynomial: [u64; 4] = [
  0x876c_2301_125a_85c0,
  0x15fe_8226_28b1_6f04,
  0x3c8c_a36e_c9a7_4fa7,
  0x51ed_ef31_819e_01ff,
]

const jump_steps: List<u8> = List
  .filled_by(256, step => u8(step))
  .filter(step => (jump_polynomial[step / 64] >> Int(step % 64)) & 1 == 1)

// Where the lanes start the batch after this one.
pub inline fn jump(trail: Trail) -> Lanes {
  var words = [[u64(0); lanes]; 4]
  for step in jump_steps {
    for row in 0..4 {
      for k in 0..lanes { words[row][k] ^= trail[Int(step) + row][k] }
    }
  }

  var state = Lanes { a: [0; lanes], b: [0; lanes], c: [0; lanes], d: [0; lanes] }
  for k in 0..lanes {
    (state.a[k], state.b[k], state.c[k], state.d[k]) =
      state_from(words[0][k], words[1][k], words[2][k], words[3][k])
  }

  state
}

// A generator whose next draw is the one at this index in the batch.
pub fn rng_at(trail: Trail, index: Size) -> Rng {
  require index < batch_size

  (step, k) = (index % run_size, index / run_size)
  rng_of(state_from(trail[step][k], trail[step + 1][k], trail[step + 2][k], trail[step + 3][k]))
}

// Solves the step's equations for the state whose word b takes these four values in turn.
inline fn state_from(b0: u64, b1: u64, b2: u64, b3: u64) -> (u64, u64, u64, u64) {
  a1 = b2 ^ b0 ^ (b0 <<% 17)
  a2 = b3 ^ b1 ^ (b1 <<% 17)
  d0_xor_b0 = (a2 ^ a1 ^ b1).rotate_right(45)
  a0 = a1 ^ d0_xor_b0
  (a0, b0, b1 ^ b0 ^ a0, d0_xor_b0 ^ b0)
}

fn rng_of(state: (u64, u64, u64, u64)) -> Rng {
  Rng.from_stand_in(state) else panic("a generator's state is never all zeros")
}
