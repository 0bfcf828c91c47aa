// What's proved of the rates that `rate_for` chooses.

part of glacier

// A weaker link never gets a higher rate.
claim every weak: F64, strong: F64, size: Size {
  if weak <= strong or weak.is_nan() { Int(rate_for(weak, size)) <= Int(rate_for(strong, size)) }
}

// Nor does a longer report, given that the margins are in order. The prover can't follow `ln`, so
// that part is tested.
claim every snr_db: F64, short: Size, long: Size {
  if are_in_order(margin_db(short), margin_db(long)) {
    Int(rate_for(snr_db, long)) <= Int(rate_for(snr_db, short))
  }
} by {
  rounding_keeps_order(margin_db(short), margin_db(long))
}

// The largest size has a margin of 11.6 dB.
spec fn are_in_order(low: F64, high: F64) -> Bool { 0.0 <= low <= high <= 12.0 }

proof fn rounding_keeps_order(low: F64, high: F64) {
  require are_in_order(low, high)
  claim 3.0 + low <= 3.0 + high
  claim 4.0 + low <= 4.0 + high
  claim 5.0 + low <= 5.0 + high
  claim 6.0 + low <= 6.0 + high
}
