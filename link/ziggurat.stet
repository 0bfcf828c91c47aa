// Estimates what `Rng.normal` makes of a draw. It uses the ziggurat method (Marsaglia and Tsang),
// which covers the bell curve with 256 layers of equal area. A draw's low byte picks a layer, and
// its high bits pick a point across it. Nearly all points are in the layer's core, which is wholly
// under the curve, and are the sample. Otherwise the next draw picks a height in the layer, and if
// that's over the curve, both draws are dropped.
//
// Whatever is too close to call here, and the tail of the curve, is left to `Rng.normal` itself.

// Where the lowest layer's core ends, and the tail begins.
const tail_start = 3.655_420_419_026_941_5

// Layer n is `widths[n]` wide, and lies between the heights `floors[n]` and `floors[n + 1]`. Its
// core is as wide as the next layer.
data Layers { widths: [F64; 257], floors: [F64; 257] }

const layers = stack_layers()

fn stack_layers() -> Layers {
  var widths = [0.0; 257], floors = [1.0; 257]
  (widths[0], floors[0]) = (tail_start + 1.0 / tail_start, 0.0)
  (widths[1], floors[1]) = (tail_start, (-0.5 * tail_start * tail_start).exp())
  area = widths[0] * floors[1]
  for n in 2..256 {
    floors[n] = floors[n - 1] + area / widths[n - 1]
    widths[n] = (-2.0 * floors[n].ln()).sqrt()
  }

  Layers { widths, floors }
}

// One lookup gives both a layer's width, in units of 2^-29, and in the low byte, how many 256ths of
// it are surely in its core.
const packed_layers: [i32; 256] = pack_layers()

fn pack_layers() -> [i32; 256] {
  var packed = [i32(0); 256]
  for n in 0..256 {
    core = (256.0 * layers.widths[n + 1] / layers.widths[n] - 0.001).to_int_clamped(0, 255)
    width = ((F64(1 << 29) * layers.widths[n] - F64(core)) / 256.0).round().to_int(0, (1 << 23) - 1)
      else panic("a layer is less than 4 wide")
    packed[n] = i32(256 * width + core)
  }

  packed
}

const rough_widths: [F32; 257] = narrowed(layers.widths)
const rough_floors: [F32; 257] = narrowed(layers.floors)

fn narrowed(numbers: [F64; 257]) -> [F32; 257] {
  var narrow = [F32(0); 257]
  for n, number in numbers { narrow[n] = F32(number) }
  narrow
}

// The parts of a draw that an estimate needs: its low byte, above its top 24 bits.
pub inline fn shorten(draw: u64) -> u32 { u32.wrap(draw.rotate_left(24)) }

pub inline fn layer_of(short: u32) -> i32 { packed_layers[short >> 24] }

// From -1 to 1 in units of 2^-31, at the middle of what the draw's missing bits could add.
inline fn across(short: u32) -> i32 { i32.wrap((short <<% 8) ^ 0x8000_0080) }

pub inline fn point(short: u32, layer: i32) -> F32 {
  F32(across(short)) * F32(layer) * F32(1.0 / F64(1 << 60))
}

pub inline fn may_be_outside_core(short: u32, layer: i32) -> Bool {
  distance = max(across(short), 0 -% across(short))
  distance >> 23 >= layer & 255
}

// What becomes of a point that wasn't surely in the core.
pub type Verdict = u32
pub const in_core = 0
pub const under_curve = 1
pub const over_curve = 2
pub const unsure = 3

// This is over twice the error in a point, or in a height.
const margin = 0.000_003

pub inline fn judge(x: F32, short: u32, next_short: u32) -> Verdict {
  layer = Int(short >> 24)
  past_core = x.abs() - rough_widths[layer + 1]
  share = F32(i32(next_short % (1 << 24))) * F32(1.0 / F64(1 << 24))
  over = rough_floors[layer]
    + (rough_floors[layer + 1] - rough_floors[layer]) * share
    - (-0.5 * x * x).exp()
  in_wedge: Verdict = if (layer == 0) | (over.abs() < margin) {
    unsure
  } else if over < 0.0 {
    under_curve
  } else {
    over_curve
  }

  if past_core < -margin { in_core } else if past_core < margin { unsure } else { in_wedge }
}
