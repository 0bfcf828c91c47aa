// Replays a field of probes' traffic, which is the load that the package is tuned on. Each report
// is encoded, sent over a fading link and decoded, by one decoder that's kept for them all. What it
// prints is the same on every run.

import crc
import random
import ../glacier { Confidence, Decoder, Rate }
import ../ice { Channel, Site }

const report_count = 400_000
const log_count = 10
const log_size = 500_000

// Over the replay the probe drifts through three fades, which cost about three reports in a
// hundred.
const site = Site { snr_db: 8.5 }
const drift_m_per_report = 0.000_08

// From 16 to 256 bytes, and nine in ten are between 40 and 60.
fn report_size(edit rng: random.Rng) -> Size {
  if rng.chance(0.9) { rng.between(40, 60) } else { rng.between(16, 256) }
}

type Replay {
  channel: Channel,
  decoder: Decoder = Decoder.new(),
  received: List<Confidence> = [],
  lost: Int = 0,
  // A digest of which messages were lost, to compare one build's answers with another's.
  digest: u32 = 0,
}

fn Replay.send(edit self, rate: Rate, message: [u8]) {
  @channel.transmit(glacier.encode(rate, message), edit @received)
  decoded = @decoder.decode(rate, @received) catch _ {
    @lost += 1
    @digest = crc.crc32(@digest, message[..16])
    return
  }

  if decoded != message { panic("a damaged report passed its checksum") }
}

fn main() {
  var rng = random.new(2), replay = Replay { channel: Channel.new(site, 1) }
  for batch in 0..log_count {
    for index in 0..report_count / log_count {
      replay.send(Rate.all[index % 5], rng.bytes(report_size(edit rng)))
      replay.channel.drift(drift_m_per_report)
    }

    replay.send(Rate.all[batch % 5], rng.bytes(log_size))
  }

  Console.print("Lost {replay.lost} of {report_count + log_count}, digest {replay.digest.hex(8)}")
}
