# glacier
Error correction for faint reports from probes buried in ice. It adds a checksum to a report, encodes
it with a punctured convolutional code, and recovers it with a soft-decision Viterbi decoder. The
module `ice` simulates a link that fades as the probe drifts.

## Using it
Add the package to your project with `stet add PATH_TO_THIS_FOLDER probes/glacier`.

```stet
import probes/glacier { Confidence, Decoder }
import probes/glacier/ice { Channel, Site }

fn main() {
  var channel = Channel.new(Site { snr_db: 1.0 }, 7)  // 7 seeds the noise.
  var decoder = Decoder.new(), received = List<Confidence>()  // Keep both for the next report.

  rate = glacier.rate_for(channel.snr_db())
  channel.transmit(glacier.encode(rate, "pressure=612kPa"), edit received)

  report = decoder.decode(rate, received) catch refusal {
    Console.print("Lost: {refusal}")
    return
  }

  Console.print("{report.utf8_lossy()} at {rate.name}")  // pressure=612kPa at three_quarters
}
```

| Call | What it does |
|-|-|
| `encode(rate, report)` | Returns the `Bits` to send for a report of any size. Send `size` of them, and not the last byte's padding. |
| `decoder.decode(rate, received)` | Takes one `Confidence` for each bit that was sent. It returns the report, or fails with `:bad_checksum` or `:wrong_length`. The report is in the decoder's buffer, so copy it to keep it. |
| `confidence(log_odds)` | Converts a real receiver's ln(P(1) / P(0)) to a `Confidence`, which runs from -15 (surely 0) through 0 (unknown) to 15 (surely 1). |
| `rate_for(snr_db)` | Picks the rate that sends the fewest bits on such a link. The receiver has to be told which it was. |
| `bit_count(rate, size)`, `report_size(rate, bits)` | Convert between a report's bytes and the bits sent for it. |

There are four programs in examples/. Build and run one like this:

    stet build examples/season.stet -o tmp/season && tmp/season

season.stet follows a drifting probe for 120 days, speed.stet times the codec, losses.stet measures
how many reports each rate loses, and replay.stet is the load that the package is tuned on.

## The code
A frame is the report, its CRC-32 (started from 0x49434521, and sent lowest byte first) and six zero
bits. Each byte goes in highest bit first. The code has constraint length 7 and the polynomials 171
(x) and 133 (y) in octal, with DVB-S's puncturing patterns. A step's x is sent before its y.

| Rate | x sent | y sent | Es/N0 that loses about 0.1% of 64-byte reports |
|-|-|-|-|
| `:one_half` | 1 | 1 | 1 dB |
| `:two_thirds` | 10 | 11 | 3 dB |
| `:three_quarters` | 101 | 110 | 4 dB |
| `:five_sixths` | 10101 | 11010 | 5 dB |
| `:seven_eighths` | 1000101 | 1111010 | 5.5 dB |

The decoder keeps 64 one-byte metrics in a vector, and renormalises them when one nears the top. It
stores one bit per state per step, and traces back as far as the paths to all 64 states agree. So it
normally uses about 20 KB and a copy of the frame. It reserves 64 more bytes for each byte of the
longest frame, which only take real memory if the paths don't agree. A frame that arrives without a
single error is read directly, since the search could give no other answer.

## Speed
The replay encodes, sends and decodes 400,000 short reports and ten logs of 500,000 bytes. On one
3 GHz core with AVX-512 it takes about 1 s, and 1.7 times as long with AVX2 alone. It peaks at 11 MB,
of which 8 MB are one log's confidences.

| For a 50-byte report | Time |
|-|-|
| Encode it | under 0.1 µs |
| Send it over the ice | about 0.9 µs |
| Decode it, if it has no errors | under 0.1 µs |
| Decode it by the search | about 1 µs |

A channel's noise is what `random.new(seed)` gives from `normal()`. It's made 2,048 draws at a time,
so a channel takes 10 KB and a few microseconds to start. Keep one for each link. The channel
estimates in vectors, and works a confidence out exactly only when the estimate is too close to call.
That relies on how Stet's `random` makes its numbers, and the tests in link/ fail if that changes.

## What's proved, checked and tested
**Proved**
- `encode` gives exactly `bit_count` bits. `report_size` undoes `bit_count`, and `decode` says
  `:wrong_length` just when no report takes that many bits.
- A frame starts with its report, and passes the checksum test when it's undamaged.
- Every pattern sends at least one symbol in each step, and either symbol reveals the step's bit.
- The cost of a symbol is the receiver's confidence against it, and is zero if it's unknown. That the
  search adds up those costs rightly is only tested.
- The search's steps, the traceback and the direct read never allocate. That a decoder's buffers
  don't grow between those is only tested.

**Checked on every call**
- A report is returned only if its checksum is right. Random damage passes about once in 2^32 times,
  and a checksum is no defence against forgery.
- No byte metric overflows. Every few steps the decoder checks that the metrics have room for the next
  few, and would panic if renormalising didn't make it. That the room is enough is argued at
  `ceiling` in codec/trellis.stet, and is only tested.

**Only tested**
- Without noise, every report comes back exactly at every rate, even at the lowest confidence.
- The chosen path scores as well as that of a plain decoder with wide integers (codec/plain.tests),
  and on one-byte frames, as well as the best of all 256. It's the same path too, even in a tie, and
  whether the frame was searched or read directly.
- The encoder and the puncturing agree with plain versions, the rates have their published free
  distances, and errors within those distances are corrected.
- Silence, a stuck receiver and pure noise are refused.
- A decoder's buffers only grow for a longer report, and earlier reports don't change its answers.
- A channel gives the same confidences as a plain one that works out every sample (link/plain.tests).
- The ice model, the choice of rate, and the speed on four million bits.
