// Soft decisions: what a receiver believes about each bit.

// This is the most that leaves the decoder's metrics in a byte (see `ceiling` in trellis.stet).
pub const max_confidence = 15

// A positive number says that the bit is a 1, a negative one that it's a 0, and zero that nothing
// is known. The further it is from zero, the surer the receiver is.
pub type Confidence = i8 where -max_confidence <= it <= max_confidence

// What a path pays for supposing that this bit was sent.
pub fn cost(bit: Bool, confidence: Confidence) -> u8 {
  claim if confidence == 0 or bit == (confidence > 0) {
    result == 0
  } else {
    result == Int(confidence).abs()
  }

  u8(max(if bit { -confidence } else { confidence }, 0))
}
