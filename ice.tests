import random
import ./glacier { Decoder, Rate }
import ./link/plain { Link }

fn steady(snr_db: F64) -> Site { Site { snr_db, echo: 0.0, drift_m_per_bit: 0.0 } }

fn is_near(a: F64, b: F64, tolerance: F64) -> Bool { (a - b).abs() <= tolerance }

fn snr_db_after(site: Site, metres: F64) -> F64 {
  var channel = Channel.new(site, 1)
  channel.drift(metres)
  channel.snr_db()
}

fn zeros(byte_count: Size) -> Bits {
  Bits { bytes: List.filled(byte_count, u8(0)), size: 8 * byte_count }
}

test "the signal weakens with range" {
  // The range goes from 30 m to 50 m, which costs 4.44 dB in spreading and 2 dB in absorption.
  site = Site { ..steady(10.0), depth_m: 30.0, absorption_db_per_m: 0.1 }
  expect snr_db_after(site, 0.0) == 10.0
  expect is_near(snr_db_after(site, 40.0), 3.563, 0.001)
}

test "the echo swells and fades the signal as the probe drifts" {
  site = Site { snr_db: 10.0, depth_m: 1e6, echo: 0.5, fade_spacing_m: 12.0 }
  expect is_near(snr_db_after(site, 0.0), 13.522, 0.001)
  expect is_near(snr_db_after(site, 6.0), 3.979, 0.001)
  expect is_near(snr_db_after(site, 12.0), 13.522, 0.001)
}

test "raw bits are wrong as often as theory says" {
  var channel = Channel.new(steady(0.0), 1), received = List<Confidence>()
  channel.transmit(zeros(25_000), edit received)

  // A bit with no confidence is a coin toss. At 0 dB, Q(sqrt(2)) of them should be wrong.
  wrong = F64(received.count(it => it > 0)) + F64(received.count(it => it == 0)) / 2.0
  expect is_near(wrong / 200_000.0, 0.0786, 0.002)
}

test "a fade in the middle of a transmission makes the receiver unsure, and not wrong" {
  site = Site { snr_db: 10.0, echo: 1.0, fade_spacing_m: 1.0, drift_m_per_bit: 1.0 / 6400.0 }
  var channel = Channel.new(site, 1), received: List<Confidence> = [1, 2, 3]
  channel.transmit(zeros(800), edit received)
  expect received.size == 6400 and is_near(channel.drifted_m, 1.0, 1e-9)
  expect received[..640].all(it => it == -15) and received[5760..].all(it => it == -15)
  expect received[3200..3264].all(it => it == 0)
}

test "a seed repeats its noise" (seed: Int) {
  var first = Channel.new(steady(0.0), seed), second = Channel.new(steady(0.0), seed)
  var first_heard = List<Confidence>(), second_heard = List<Confidence>()
  first.transmit(zeros(20), edit first_heard)
  second.transmit(zeros(20), edit second_heard)
  expect first_heard == second_heard
}

test "transmitting no bits empties the list, and neither moves the probe nor uses up noise" {
  site = Site { snr_db: -3.0 }
  var first = Channel.new(site, 7), second = Channel.new(site, 7)
  var first_heard: List<Confidence> = [1, 2, 3], second_heard = List<Confidence>()
  first.transmit(zeros(0), edit first_heard)
  expect first_heard.is_empty() and first.drifted_m == 0.0

  sent = glacier.encode(:one_half, "ice")
  first.transmit(sent, edit first_heard)
  second.transmit(sent, edit second_heard)
  expect first_heard.size == 124 and first_heard == second_heard
}

test "as the link fails, reports are refused and never come back wrong" (rate: Rate, seed: u32) {
  var channel = Channel.new(Site { snr_db: 15.0 }, seed), rng = random.new(seed + i128(1))
  var decoder = Decoder.new(), received = List<Confidence>(), arrivals = List<Bool>()
  for _ in 0..40 {
    report = rng.bytes(24)
    channel.transmit(glacier.encode(rate, report), edit received)
    channel.drift(7.0)
    decoded = decoder.decode(rate, received) catch :bad_checksum {
      arrivals.push(false)
      continue
    }

    expect decoded == report
    arrivals.push(true)
  }

  expect arrivals[0] and not arrivals[39]
}

test "confidence recovers reports that hard decisions lose" {
  var channel = Channel.new(steady(-0.5), 1), decoder = Decoder.new(), received = List<Confidence>()
  var soft_losses = 0, hard_losses = 0
  sent = glacier.encode(:one_half, random.new(2).bytes(32))
  for _ in 0..200 {
    channel.transmit(sent, edit received)
    _ = decoder.decode(:one_half, received) catch _ { soft_losses += 1 }
    for edit confidence in received { confidence = confidence.clamp(-1, 1) }
    _ = decoder.decode(:one_half, received) catch _ { hard_losses += 1 }
  }

  expect soft_losses < 30 and hard_losses > 100
}

test "each rate gets reports through on the worst link that it's chosen for" {
  snr_db = each(1.0, 3.0, 4.0, 5.0, 6.0)
  rate = glacier.rate_for(snr_db)
  var channel = Channel.new(steady(snr_db), 1), decoder = Decoder.new()
  var rng = random.new(2), received = List<Confidence>(), losses = 0
  for _ in 0..500 {
    channel.transmit(glacier.encode(rate, rng.bytes(64)), edit received)
    _ = decoder.decode(rate, received) catch _ { losses += 1 }
  }

  expect losses <= 3
}

// Sends messages of these many bits over a channel and over the plain link, with a drift after
// each.
fn expect_plain_answers(site: Site, seed: Int, sizes: [Size], metres: NonNegative) {
  var channel = Channel.new(site, seed), link = Link.new(site, seed)
  var rng = random.stream(seed, 1), received = List<Confidence>()
  for size in sizes {
    sent = Bits { bytes: rng.bytes(size.ceil_div(8)), size }
    channel.transmit(sent, edit received)
    expect received == link.transmit(sent)
    expect channel.drifted_m == link.drifted_m
    channel.drift(metres)
    link.drifted_m += metres
  }
}

fn any_site(edit rng: random.Rng) -> Site {
  Site {
    snr_db: 40.0 * rng.float() - 15.0,
    depth_m: F64(10.0).pow(3.0 * rng.float()),
    absorption_db_per_m: 0.2 * rng.float(),
    echo: min(1.2 * rng.float(), 1.0),
    fade_spacing_m: 0.1 + 20.0 * rng.float(),
    drift_m_per_bit: F64(10.0).pow(-2.0 - 7.0 * rng.float()),
  }
}

test "a channel hears just what the plain link does" (seed: Int, sizes: List<u16>) {
  var rng = random.new(seed)
  expect_plain_answers(any_site(edit rng), seed, sizes.map(size => size % 1500), rng.float())
}

test "a long transmission, in which some estimates are in doubt, is heard as by the plain link" {
  expect_plain_answers(Site { snr_db: -2.0, drift_m_per_bit: 0.000_01 }, 3, [1_000_003], 0.0)
}

test "an outlandish site is heard as by the plain link" {
  site = each(
    Site { snr_db: -1e300 },
    Site { snr_db: 100.0, echo: 1.0, fade_spacing_m: 128.0, drift_m_per_bit: 1.0 },
    Site { snr_db: 400.0, echo: 1.0, fade_spacing_m: 128.0, drift_m_per_bit: 1.0 },
    Site { snr_db: 1e300 },
    Site { snr_db: 0.0, depth_m: 1e-200, drift_m_per_bit: 1e-203 },
    Site { snr_db: 0.0, depth_m: 1e200 },
    Site { snr_db: 0.0, depth_m: 1e9, absorption_db_per_m: 1e7, drift_m_per_bit: 0.01 },
    Site { snr_db: 0.0, absorption_db_per_m: 0.0, drift_m_per_bit: 1e200 },
    Site { snr_db: 0.0, fade_spacing_m: 1e-20 },
    Site { snr_db: 0.0, fade_spacing_m: 1e-300, drift_m_per_bit: 1e10 },
  )
  expect_plain_answers(site, 1, [0, 1, 63, 64, 65, 700, 2000], 0.0)
}

test "a strong signal is heard as it was sent, however close together its fades are" {
  site = Site { snr_db: 60.0, fade_spacing_m: 1e-306, drift_m_per_bit: 1e-315 }
  var channel = Channel.new(site, 1), received = List<Confidence>()
  channel.drift(site.fade_spacing_m / 4.0)
  channel.transmit(Bits { bytes: List.filled(16, u8(0xff)), size: 128 }, edit received)
  expect received == List<Confidence>.filled(128, 15)
}

test "a probe that drifts past the largest float stops there, and isn't heard" {
  var channel = Channel.new(Site { drift_m_per_bit: 1e308 }, 1), received = List<Confidence>()
  if each(true, false) {
    channel.drift(1e308)
    channel.drift(1e308)
  } else {
    channel.transmit(zeros(100), edit received)
    expect received[64..].all(it => it == 0)
  }

  expect channel.drifted_m == F64.max_value()
  channel.transmit(zeros(100), edit received)
  expect received == List<Confidence>.filled(800, 0)
}
