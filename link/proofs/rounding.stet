// Adds up the errors in an estimated confidence. Here `exact` is the amplitude and `a` its
// estimate, `n` is the noise and `r` its estimate, and `c` is the confidence before it's rounded.

part of receiver

spec fn is_close(exact: F64, a: F64) -> Bool { (a - exact).abs() <= 1e-7 * exact + 1e-9 }

spec fn error_for(a: F64) -> F64 { 4.0 * a * max_error + rounding * (4.0 * a * a + 16.0) }

spec fn gain_for(a: F64) -> F32 { F32(F64(unit) * (4.0 * a)) }

spec fn offset_for(a: F64, is_one: Bool) -> F64 {
  if is_one { 0.5 + error_for(a) + 4.0 * a * a } else { 0.5 + error_for(a) - 4.0 * a * a }
}

spec fn doubt_for(a: F64) -> Int { F32(2.0 * F64(unit) * error_for(a)).to_int_clamped(0, unit) }

spec fn sum_for(a: F64, r: F32, is_one: Bool) -> F32 {
  r.mul_add(gain_for(a), F32(F64(unit) * offset_for(a, is_one)))
}

spec fn are_inputs(exact: F64, a: F64, n: F64, r: F32) -> Bool {
  0.0 <= a <= 32.0
    and 0.0 <= exact <= 33.0
    and is_close(exact, a)
    and n.abs() <= 14.0
    and r.abs() <= 15.0
    and (F64(r) - n).abs() <= max_error
}

proof fn scale_is(estimated: F64) {
  spec a = if estimated < sure_amplitude { estimated } else { sure_amplitude }
  spec scale = scale_for(estimated)

  require 0.0 <= estimated <= 2e20

  claim identical(scale.gain, gain_for(a)) and scale.doubt == doubt_for(a)
  claim identical(scale.one, F32(F64(unit) * offset_for(a, true)))
  claim identical(scale.zero, F32(F64(unit) * offset_for(a, false)))
}

proof fn doubt_is(a: F64) {
  require 0.0 <= a <= 32.0
  claim 0.0 <= error_for(a) <= 0.002
  claim F64(doubt_for(a)) >= 2.0 * F64(unit) * error_for(a) - 1.02
}

proof fn strong_is_sure(exact: F64, n: F64, is_one: Bool) {
  spec c = 2.0 * log_odds(exact, is_one, n)

  require 31.0 <= exact <= 1e20, n.abs() <= 14.0

  claim if is_one { 100.0 <= c <= 1e42 } else { -1e42 <= c <= -100.0 }
}

proof fn roughly_right(exact: F64, a: F64, n: F64, r: F32, is_one: Bool) {
  spec c = 2.0 * log_odds(exact, is_one, n)

  require are_inputs(exact, a, n, r)

  claim c.abs() <= 1e4 and sum_for(a, r, is_one).abs() <= 1e12
  claim (F64(sum_for(a, r, is_one)) - F64(unit) * (c + 0.5)).abs() <= 0.05 * F64(unit)
}

// The estimate is too high by at most twice its error bound, and never too low. There's room left
// for dropping its fraction, and the bound's.
spec fn is_within(v: F32, c: F64, error: F64) -> Bool {
  1.1 <= F64(v) - F64(unit) * (c + 0.5) <= 2.0 * F64(unit) * error - 2.2
}

proof fn finely_right(exact: F64, a: F64, n: F64, r: F32, is_one: Bool) {
  spec c = 2.0 * log_odds(exact, is_one, n)

  require are_inputs(exact, a, n, r), c.abs() <= 15.6

  claim sum_for(a, r, is_one).abs() <= 1e12 and is_within(sum_for(a, r, is_one), c, error_for(a))

  gain = gain_for(a)
  rounded = F32(F64(unit) * offset_for(a, is_one))
  doubt_is(a)
  roughly_right(exact, a, n, r, is_one)
  input_error(exact, a, n, r, is_one)
  gain_error(a, r)
  offset_error(a, is_one)
  errors_add_up(
    c,
    4.0 * a,
    4.0 * a * a,
    signal_for(a, is_one),
    4.0 * a * F64(r),
    error_for(a),
    F64(gain) * F64(r),
    F64(rounded),
  )
  sum_error(gain, r, rounded)
  last_error_fits(sum_for(a, r, is_one), F64(gain) * F64(r) + F64(rounded), c, error_for(a))
}

spec fn signal_for(a: F64, is_one: Bool) -> F64 {
  if is_one { 4.0 * a * a } else { -(4.0 * a * a) }
}

proof fn errors_add_up(
  c: F64,
  gain: F64,
  power: F64,
  signal: F64,
  scaled: F64,
  error: F64,
  product: F64,
  offset: F64,
) {
  require c.abs() <= 15.6,
    0.0 <= gain <= 128.0,
    0.0 <= power <= 4097.0,
    signal.abs() <= power,
    scaled.abs() <= 2000.0
  require 0.0 <= error <= 0.002, error >= gain * max_error + rounding * (power + 16.0) - 1e-12
  require product.abs() <= 1e11, offset.abs() <= 1e11
  require (scaled + signal - c).abs() <= gain * max_error + 1.05e-7 * (power + 15.6) + 2.1e-7
  require (product - F64(unit) * scaled).abs() <= F64(unit) * 6e-8 * scaled.abs() + 1e-3
  require (offset - F64(unit) * (0.5 + error + signal)).abs() <= F64(unit) * 6e-8 * (power + 0.52)
  claim (product + offset - F64(unit) * (c + 0.5 + error)).abs() <= F64(unit) * error - 18.7
  claim (product + offset).abs() <= 2.71e8

  prove scaled.abs() <= power + 15.61
}

proof fn last_error_fits(v: F32, sum: F64, c: F64, error: F64) {
  require v.abs() <= 1e12, sum.abs() <= 2.71e8, c.abs() <= 15.6, 0.0 <= error <= 0.002
  require (F64(v) - sum).abs() <= 16.4
  require (sum - F64(unit) * (c + 0.5 + error)).abs() <= F64(unit) * error - 18.7
  claim is_within(v, c, error)
}

proof fn offset_error(a: F64, is_one: Bool) {
  spec wanted = F64(unit) * (0.5 + error_for(a) + signal_for(a, is_one))

  require 0.0 <= a <= 32.0

  claim (F64(F32(F64(unit) * offset_for(a, is_one))) - wanted).abs()
    <= F64(unit) * 6e-8 * (4.0 * a * a + 0.52)
}

proof fn input_error(exact: F64, a: F64, n: F64, r: F32, is_one: Bool) {
  spec c = 2.0 * log_odds(exact, is_one, n)

  require are_inputs(exact, a, n, r), c.abs() <= 15.6

  claim (4.0 * a * F64(r) + signal_for(a, is_one) - c).abs()
    <= 4.0 * a * max_error + 1.05e-7 * (4.0 * a * a + 15.6) + 2.1e-7

  if is_one { amplitude_error(exact, a, n) } else { amplitude_error(exact, a, -n) }
}

proof fn amplitude_error(exact: F64, a: F64, n: F64) {
  spec c = 2.0 * (2.0 * exact * (exact + n))

  require 0.0 <= a <= 32.0,
    0.0 <= exact <= 33.0,
    is_close(exact, a),
    n.abs() <= 14.0,
    c.abs() <= 15.601

  claim (4.0 * a * n + 4.0 * a * a - c).abs() <= 1.05e-7 * (4.0 * a * a + 15.6) + 2e-7

  slope = 4.0 * n + 8.0 * exact
  prove (4.0 * a * n + 4.0 * a * a - c - (a - exact) * slope).abs() <= 1e-9
  prove (exact * slope - c - 4.0 * exact * exact).abs() <= 1e-9
  slope_error(a - exact, exact, slope)
  prove (4.0 * a * a - 4.0 * exact * exact).abs() <= 0.001
  prove (exact * slope).abs() <= 4.0 * a * a + 15.61
  prove slope.abs() <= 8.0 * exact + 56.1
  prove 8e-9 * exact <= 4e-9 * (4.0 * a * a) + 1e-8
}

proof fn slope_error(error: F64, exact: F64, slope: F64) {
  require 0.0 <= exact <= 33.0, error.abs() <= 1e-7 * exact + 1e-9, slope.abs() <= 400.0
  claim (error * slope).abs()
      <= 1.001e-7 * (exact * slope).abs() + 1.001e-9 * slope.abs() + 1e-15 by {
    cases slope >= 0.0
  }
}

proof fn gain_error(a: F64, r: F32) {
  spec scaled = 4.0 * a * F64(r)

  require 0.0 <= a <= 32.0, r.abs() <= 15.0

  claim (F64(gain_for(a)) * F64(r) - F64(unit) * scaled).abs()
      <= F64(unit) * 6e-8 * scaled.abs() + 1e-3 by {
    cases r >= 0.0
  }
}

proof fn sum_error(gain: F32, r: F32, offset: F32) {
  spec sum = F64(gain) * F64(r) + F64(offset)

  require 0.0 <= gain <= 3e9, r.abs() <= 15.0, offset.abs() <= 1e11, sum.abs() <= 2.71e8

  claim (F64(r.mul_add(gain, offset)) - sum).abs() <= 16.4 by {
    cases r.mul_add(gain, offset) >= 0.0
  }
}

// From an estimate to a confidence

spec fn rounded_confidence(c: F64) -> Int {
  c.round().to_int_clamped(-max_confidence, max_confidence)
}

proof fn rounds_to(c: F64, level: Int) {
  require c.abs() <= 1e42, -15 <= level <= 15
  require level == -15 or c > F64(level) - 0.499_999_999,
    level == 15 or c < F64(level) + 0.499_999_999
  claim rounded_confidence(c) == level
}

proof fn limited_is_right(v: F32, c: F64) {
  require v.abs() <= 1e12, c.abs() <= 1e42
  require (c >= 15.6 and F64(v) >= 15.9 * F64(unit)) or (c <= -15.6 and F64(v) <= -14.9 * F64(unit))
  claim v.to_int_clamped(lowest, highest) >> 24 == rounded_confidence(c)
}

proof fn close_is_right(v: F32, c: F64, error: F64, doubt: Int) {
  spec value = v.to_int_clamped(lowest, highest)

  require v.abs() <= 1e12, c.abs() <= 15.6, 0.0 <= error <= 0.002, is_within(v, c, error)
  require 0 <= doubt <= unit, F64(doubt) >= 2.0 * F64(unit) * error - 1.02

  claim if fraction_of(i32(value)) >= doubt { value >> 24 == rounded_confidence(c) }

  level = value >> 24
  prove value == unit * level + fraction_of(i32(value))
  prove value == highest or F64(v) <= F64(value) + 1.01
  prove value == lowest or F64(v) >= F64(value) - 1.01
  if fraction_of(i32(value)) >= doubt {
    prove F64(value) >= F64(unit) * F64(level) + F64(doubt) - 0.001
    prove F64(value) <= F64(unit) * F64(level) + F64(unit) - 0.999
    rounds_to(c, level)
  }
}
