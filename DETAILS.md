# Details
This page goes on from [README.md](README.md), which explains its terms.

## A radio that only sends whole bytes
```stet
import probes/glacier { Bits, Confidence, Decoder, Gathering, Rate }
import probes/glacier/ice { Channel, Site }

// This radio gives eight confidences for each byte that's sent.
fn radio(edit channel: Channel, bytes: [u8], edit received: List<Confidence>) {
  channel.transmit(Bits { bytes, size: 8 * bytes.size }, edit received)
}

fn main() {
  (rate, reading) = (Rate.three_quarters, "pressure=612kPa")
  var channel = Channel.new(Site { snr_db: 3.0 }, 7), received = List<Confidence>()
  var decoder = Decoder.new(), gathering = Gathering.new(rate)

  radio(edit channel, glacier.encode(rate, reading).bytes, edit received)
  Console.print(decoder.decode_padded(rate, received).utf8_lossy())

  // Or in parts.
  for number in 0..3 {
    radio(edit channel, glacier.encode_part(rate, reading, number).bytes, edit received)
    gathering.add_padded(number, received)
  }

  Console.print(decoder.decode_gathering(gathering).utf8_lossy())
}
```
```text
pressure=612kPa
pressure=612kPa
```

Here are examples of README.md's rules and limits, all at `:three_quarters`.
- A padded part 1 of 24 bits may be a report of 2, 3 or 4 bytes, so it leaves the size open.
- Part 1 of "ic" is 18 bits, padded to 24. Once part 0 of "ice" fixes the size, 21 of them count.
- The padded part 0 of 64 bytes is taken for 63 if it loses its last byte. That fails its checksum,
  and the whole part is then refused as `:wrong_length`. The lengths can't say which part is right,
  so the earlier one wins.

## The example programs
season.stet follows a drifting probe for 120 days, speed.stet times the codec, losses.stet measures
how many reports each rate loses, top_up.stet compares topping up with resending, and replay.stet is
the load that the package is tuned on.

On top_up.stet's fading link, with up to six transmissions each, resending delivers 630 of 1,000
reports in 1.86 million bits. Topping up delivers 995 in 0.91 million.

## How a rate is chosen
| Rate | Ratio that loses about 0.1% of 64-byte reports |
|-|-|
| `:one_half` | 1.25 dB |
| `:two_thirds` | 2.9 dB |
| `:three_quarters` | 3.9 dB |
| `:five_sixths` | 5 dB |
| `:seven_eighths` | 5.6 dB |

`rate_for` rounds those ratios up, to thresholds of 3, 4, 5 and 6 dB for `:two_thirds` to
`:seven_eighths`. Losses grow with a report's size, so it adds a margin. That's 0 up to 64 bytes,
and then ln(size / 64) / ln(20), a decibel for each factor of 20: 1 dB at 1,280 bytes, and 2 dB at
25,600. The answer is the highest rate whose threshold, plus the margin, the link reaches. So at 6
dB, 64 bytes get `:seven_eighths` and 500,000 get `:two_thirds`. Past 64 bytes, a link within 10^-9
dB of an edge may get either rate. A link that reaches none, or whose ratio is NaN, gets
`:one_half`, which may still lose the report.

## How the decoder works
It's a soft-decision Viterbi decoder. It searches for the frame whose bits contradict the receiver's
confidences least. The encoder's last six bits are its *state*, and a frame is a *path* through the
64 states. A state's *metric* is the score of the best path to it so far.

The decoder keeps 64 one-byte metrics in a vector, and renormalises them when one nears the top. It
stores one bit per state per step, and traces back as far as the paths to all 64 states agree. So it
normally uses about 20 KB and a copy of the frame. Where the paths don't agree, it takes 64 more
bytes for each byte of the frame. It reserves that room for up to half a megabyte of frame, which is
34 MB, and asks for more only when it needs it. At any size, it keeps the room that it has grown, so
decoding the same reception again allocates nothing, whether or not its paths meet. A frame that
arrives without a single error is read directly, since the search could give no other answer.

## Speed
The replay encodes, sends and decodes 400,000 short reports and ten logs of 500,000 bytes. On one 3
GHz core with AVX-512 it takes about 1 s, and 1.7 times as long with AVX2 alone. It peaks at 11 MB,
of which 8 MB are one log's confidences.

| For a 50-byte report | Time |
|-|-|
| Encode it | under 0.1 µs |
| Send it over the ice | about 0.9 µs |
| Decode it, if it has no errors | under 0.1 µs |
| Decode it by the search | about 1 µs |
| Encode its part 1 or 2, at `:seven_eighths` | about 1.6 µs |
| Add one of those parts, or part 0, to a gathering | under 1 µs |

A channel's noise is what `random.new(seed)` gives from `normal()`. It's made 2,048 draws at a time,
so a channel takes 10 KB and a few microseconds to start. Keep one for each link. The channel
estimates in vectors, and works a confidence out exactly only when the estimate is too close to
call. That relies on how Stet's `random` makes its numbers, and the tests in link/ fail if that
changes.

## The full list of what's proved and tested
"The model" is a plain encoder and decoder, in codec/model.stet. It works a bit at a time with exact
integers, and calls none of the package's code.

### Proved of encoding and decoding
- Without noise, every report comes back exactly, at every rate and however faintly each bit is
  heard.
- `encode` and `encode_part` give the model's bits, and just as many as `bit_count` and
  `part_bit_count` say. `report_size` undoes `bit_count`.
- `decode` returns a report just when the model finds that report and its right checksum, even in a
  tie. The one exception is silence, in which every confidence is 0. That's always refused.
- No other report of the same size fits what was heard better than the one that's returned, though
  one may fit as well. A contradicted bit costs the receiver's confidence in it, and one that wasn't
  sent costs nothing.
- `decode` says `:wrong_length` just when no report takes that many bits.
- `decode_padded` says `:wrong_length` just when no report has that length once it's padded.
  Otherwise it gives the report or refusal that `decode` gives with the padding cut off, whatever
  was heard of the padding.
- A frame with one bit changed always fails its checksum, and so does a frame of all zeros or all
  ones, at every size.
- Nothing that a decoder did before changes its answer.
- The decoder's one-byte metrics never overflow, however long or noisy the report.
- `encode`, `decode` and `decode_padded` always return, and never panic, as long as memory lasts.
- The search's inner loops never allocate, and it keeps at most 64 bytes of choices for each byte of
  the longest frame so far. The rest of a decoder's use of memory is only tested.

### Proved of gatherings
- Without noise, any of a report's parts that include part 0 give it back, up to 1,000 of them, at
  every rate and however faintly each bit is heard.
- Part 0 alone gives just the report or refusal that `decode` gives for it.
- A gathering refuses a part as too many just when it has 1,000. Otherwise it accepts a part just
  when some size of report fits its length and those of the parts before it. A refused part changes
  nothing.
- Its size is fixed just when only one size fits. That's so after any exact part, any part 0, and
  any part at `:one_half`.
- While the size is open, it gives no report. Its count of bits is that of the smallest size that
  fits, so it may be too low.
- Once the size is fixed, it has the exact counts and sums of the parts accepted since it was
  emptied, and they never overflow. Its size, counts and answer are what they would be with all the
  padding cut off.
- `decode_gathering` then answers as `decode` does at `:one_half`, for those sums limited to -15
  through 15. It says `:wrong_length` just when the gathering is empty.
- What's heard of the padding never changes the size, counts or answer. Padding here is what lies
  past a part's bits for the gathering's size, or while that's open, for any size that fits. It may
  be less than was sent as padding (see README.md's limits).
- Gatherings at one rate that accepted the same parts, in any order, give the same answer. Decoding
  only reads a gathering, so it can't change a later answer.
- `add`, `add_padded` and `decode_gathering` always return, and never panic, as long as memory
  lasts.

### Proved of `rate_for` and the ice
- A weaker link never gets a higher rate. Nor does a longer report, *if* its margin is no smaller,
  and both margins are from 0 to 12 dB.
- In `ice`, every loop ends, and nothing panics but the checks that are listed below.
- When a channel trusts its quick estimate of a confidence, that's the exact confidence, *if* it was
  made from good estimates of the signal and the noise. The signal's amplitude must be at most
  10^20, and its estimate right to a part in 10^7 (or to 10^-9) and not negative. The noise must be
  at most 14 either way, and its estimate right to 10^-6.

### Where the proofs stop
These are only tested:
- That the model is the standard code. The package agrees with a second plain encoder and decoder
  (codec/plain.tests), the rates have their published free distances, and errors within those
  distances are corrected.
- That the checksum catches other damage, so that a report returned through noise is the one that
  was sent. The proofs would hold for a poor hash too. Pure noise is refused, and
  test/checked_records.sh tries every dropout, and every place to change to another report, on
  reports whose records have checksums of their own. No test is long enough to measure one chance in
  2^32, so that figure rests on XXH64 mixing well.
- That a stuck receiver is refused. It's decoded for reports of under 40 bytes, and of 64. Above
  `:one_half`, one that hears only 1s doesn't give a frame of all ones, so test/stuck_receiver.sh
  tries its frames at every size up to 50 MB. slow/stuck_receiver.sh goes on to 3 GB, and is only
  run by hand.
- That a decoder only allocates for a longer report than any before, up to half a megabyte. It
  reserves the room that the choices grow into, and is tested on frames whose paths meet and on ones
  whose paths don't.
- That a decoder never allocates for a reception that it has decoded before. That's tested on
  receptions that are read directly, searched or refused, and on ones whose paths don't meet, both
  under and over half a megabyte, with others decoded in between.
- That a gathering's memory doesn't grow with its parts, and that once it's emptied, gathering and
  decoding the same parts again allocates nothing. That's tested on reports of up to 500,000 bytes,
  and with padded parts on reports of about 100.
- That a reused gathering holds 48 bytes for each byte of its longest frame, and a decoder at most
  65. That's tested on random runs of short reports, and on a few long ones.
- That topping up gets a noisy report through. test/long_top_up.sh sends 500,000 bytes at each rate,
  on a link of -1 dB.
- How much memory a decoder asks for. slow/huge_report.sh decodes a report of 400 MB, and is only
  run by hand.
- That a frame without errors is read without a search, and that the last sent byte is padded with
  zeros.
- The conditions of the ice's proof. The amplitude's bounds are tested on random sites, over the
  whole range of floats (link/fading.tests). The noise's error is compared with Stet's
  generator on 42 million draws by test/many_draws.sh, and on all 2^32 that the estimate can tell
  apart by slow/every_draw.sh, which takes two minutes and is only run by hand. The worst is 6 in
  10^7. Its size is tested on draws that go furthest into the tail (link/noise.tests).
- That `transmit` puts those parts together rightly. A channel gives the same confidences as a plain
  one that works out every sample (link/plain.tests), and the replay gives the same answers with and
  without AVX-512.
- That `rate_for` follows its rule, and that the rule gets reports through. test/long_logs.sh sends
  reports of up to a megabyte, on the weakest link that each rate above `:one_half` is chosen for.
- That the margin stays in that range and never falls as a report grows, since the prover can't
  follow `ln`. It's tried at every size up to a megabyte, and at random ones up to the largest.
- The ice model, `confidence`, and the speed on four million bits.

### Checked at run time
- Every call of `decode` checks the checksum. Random damage passes about once in 2^32 times, and a
  checksum is no defence against forgery.
- `stet add` reports four calls of `panic`, all in the ice's noise. One is in a table that's made
  when the program is built. The others check that the generator's state isn't all zeros, and that a
  batch of 2,048 draws isn't used up without giving a sample.
