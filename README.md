# glacier
A probe that's buried in ice has a weak radio, and each bit that it sends costs battery. This Stet
package gets its reports through. It adds a checksum and extra bits to a report, so that the
receiver can correct the bits that noise has changed. If the noise was too much, the report is
refused, and the probe can top it up with more bits. The module `ice` simulates such a link.

## Sending and recovering a report
- A **report** is any bytes. Its *size* is in bytes, and the *length* of what's sent is in bits.
- A **rate** is the share of the sent bits that carry data, from `:one_half` to `:seven_eighths`. A
  higher rate sends fewer bits, and needs a better link. Both ends must use the same one.
- A **confidence** is what the receiver believes about one bit. It runs from -15 (surely 0) through
  0 (unknown) to 15 (surely 1).
- A link's strength, `snr_db`, is its **signal-to-noise ratio** in decibels. That's the energy of
  one sent bit over the density of the noise, which radio engineers call Es/N0.

To try it, make a project and add the package, which takes about half a minute.

    stet new probe tool empty
    cd probe
    stet add PATH_TO_THIS_FOLDER probes/glacier

Then save this program as src/main.stet, and run it with `stet run src/main.stet`. What it prints is
shown below it.

```stet
import probes/glacier { Confidence, Decoder }
import probes/glacier/ice { Channel, Site }

fn main() {
  var channel = Channel.new(Site { snr_db: 1.0 }, 7)  // 7 seeds the noise.
  var decoder = Decoder.new(), received = List<Confidence>()  // Keep both for the next report.

  // The probe picks a rate for the link, and sends its reading.
  reading = "pressure=612kPa"
  rate = glacier.rate_for(channel.snr_db(), reading.size)
  channel.transmit(glacier.encode(rate, reading), edit received)

  // The receiver recovers it from its confidence in each bit.
  report = decoder.decode(rate, received) catch refusal {
    Console.print("Lost: {refusal}")
    return
  }

  Console.print("{report.utf8_lossy()} at {rate.name}")
}
```
```text
pressure=612kPa at three_quarters
```

| Call | What it does |
|-|-|
| `encode(rate, report)` | Returns the `Bits` to send, which has their number in `size`, and the bits packed in `bytes`. |
| `decoder.decode(rate, received)` | Takes one `Confidence` for each bit that was sent. It returns the report, or fails with `:bad_checksum` or `:wrong_length`. The report is in the decoder's buffer, so copy it to keep it. |
| `confidence(log_odds)` | Converts a real receiver's ln(P(1) / P(0)) to a `Confidence`, in steps of a half. |
| `rate_for(snr_db, size)` | Picks a rate that loses at most about one in 1,000 reports of that size on a steady link, if any does. With no size, it picks for 64 bytes. |
| `bit_count(rate, size)`, `report_size(rate, bits)` | Convert between a report's size and the number of bits that are sent for it. |

## Topping up a refused report
A probe can send a report in numbered **parts**, and the receiver can add what it hears to a
**gathering** until the report comes through. The **full code** is all the bits that `:one_half`
sends, and a higher rate leaves some of them out. Part 0 is what `encode` gives at the rate. Part 1
is the first, third, fifth and so on of the bits that were left out, or of all of them at
`:one_half`, and part 2 is the others. After that, part n + 3 is part n. Parts may come in any
order, any may be missing, and a repeated one counts again.

```stet
import probes/glacier { Confidence, Decoder, Gathering, Rate }
import probes/glacier/ice { Channel, Site }

fn main() {
  rate = Rate.seven_eighths
  var channel = Channel.new(Site { snr_db: -3.0 }, 7), received = List<Confidence>()
  var decoder = Decoder.new(), gathering = Gathering.new(rate)

  for reading in ["pressure=612kPa", "pressure=615kPa"] {
    gathering.reset(rate)
    for number in 0..6 {
      // The probe sends the part that it's asked for.
      channel.transmit(glacier.encode_part(rate, reading, number), edit received)

      // The receiver adds it, and asks for the next one if the report is still refused.
      gathering.add(number, received)
      report = decoder.decode_gathering(gathering) catch refusal {
        Console.print("After part {number}: {refusal}")
        continue
      }

      Console.print("{report.utf8_lossy()} in {gathering.bit_count} bits")
      break
    }
  }
}
```
```text
After part 0: the report failed its checksum
After part 1: the report failed its checksum
pressure=612kPa in 316 bits
After part 0: the report failed its checksum
pressure=615kPa in 249 bits
```

| Call | What it does |
|-|-|
| `encode_part(rate, report, number)` | Returns the `Bits` to send for a part. |
| `part_bit_count(rate, size, number)` | Says how many bits that part takes. |
| `Gathering.new(rate)`, `gathering.reset(rate)` | Start an empty gathering, or empty one for the next report and keep its room. |
| `gathering.add(number, received)` | Takes one `Confidence` for each of the part's bits. It fails with a `PartRefusal`, and changes nothing, if it already has 1,000 parts (`:too_many_parts`), or if no size of report fits both this part and the earlier ones (`:wrong_length`). |
| `decoder.decode_gathering(gathering)` | Returns the report or fails as `decode` does, and leaves the gathering as it was. An empty one is `:wrong_length`. |
| `gathering.size`, `.part_count`, `.bit_count` | Give the report's size, which is none until the parts fix it, and how many parts and bits have been accepted. Any part from `add` fixes the size. |
| `gathering.rate` | Gives the rate from `new`, or from the latest `reset`. |
| `gathering.confidences` | Gives, for each bit of the full code, the exact sum of what was heard of it, limited to -15 through 15. These are what's decoded, at `:one_half`. An empty gathering has none. |

## Radios that only send whole bytes
Such a radio sends all of `bytes`, so 0 to 7 bits of **padding** follow the real ones. Hand all that
was heard to one of these calls, which ignore the padding. [DETAILS.md](DETAILS.md) has an example.

| Call | What it does |
|-|-|
| `decoder.decode_padded(rate, received)` | Fails with `:wrong_length` if no report has that length once it's padded, and otherwise answers as `decode` does. |
| `gathering.add_padded(number, received)` | Takes the place of `add`. A gathering may take both kinds of part, and both count toward its 1,000. Its `bit_count` leaves the padding out. |

Above `:one_half`, up to four sizes of report can give part 1 or 2 the same padded length. The size
then stays **open**, and the gathering accepts just the parts that fit one of the sizes that are
left. Meanwhile its `size` is none, its `bit_count` and `confidences` are those of the smallest
size, and decoding it fails with `:bad_checksum`, so ask for another part. Any part 0 fixes the
size, and nothing that was heard before it is lost.

## Limits
- **A wrong report is rare, but possible.** Damage passes the checksum about once in 2^32 decodings,
  whatever the report holds. It never does if an odd number of bits are still wrong after
  correction, and does once in 2^31 if an even number are. Each decoding is another chance, so the
  decoder tries only one of several equally good answers. The checksum is no surer of a short burst
  of errors than of a long one, and is no defence against forgery.
- Complete silence is always refused, but a barely heard report is judged by its checksum.
- Nothing that's sent says its rate, where it starts and ends, or which report and part it is. You
  have to supply those, and to ask the probe for parts. A gathering accepts any part of the right
  length, even another report's.
- Bits are sent in order, so even a brief loss of signal can lose a report. Ten unheard bits in a
  row lose 84% of reports at `:seven_eighths`, and sixteen lose 62% at `:one_half`.
- A part that's cut short, or runs long, can have the right length for another size of report. It
  then shuts out the right parts. **To recover,** when a gathering gives no report and refuses a
  part as `:wrong_length`, call `reset(rate)` and add that part again, followed by any others. If
  the refused part may be the bad one, start a second gathering with it, and offer later parts to
  both.
- A gathering's padding is whatever lies past a part's bits for the size that it settles on. So if a
  longer report's part fixes the size, some of an earlier part's padding counts, and can change the
  answer.
- A decoder normally uses a copy of the report and about 20 KB, and reserves up to 34 MB more. At
  worst it holds 65 bytes for each byte of the longest report and its checksum. A gathering holds
  48, and at most 1 KB more. Both keep their room, so reuse them.

## Exactly what's sent
A **frame** is the report and then its checksum, which is a 32-bit number, lowest byte first.
- The checksum's low 31 bits are the low 31 bits of the report's XXH64 hash (the standard 64-bit
  xxHash), with a seed of 22.
- Its highest bit is whichever gives the whole frame an odd number of ones.

The encoder takes the frame's bits, each byte's highest first, and then six zeros. Each bit is one
**step**, which makes two bits of the full code, x and then y. If b0 is the step's bit, and b1 to b6
are the ones before it, latest first, with zeros before the frame starts:

    x = b0 ^ b1 ^ b2 ^ b3 ^ b6
    y = b0 ^ b2 ^ b3 ^ b5 ^ b6

That's the standard convolutional code of constraint length 7, with the polynomials 171 and 133 in
octal. Leaving out some of its bits is called **puncturing**, and these are the DVB-S standard's
patterns for it. A pattern has a digit for each step, and a 1 means that the bit is sent. It starts
from the left, and repeats after `rate.period` steps. That number's type is `Period`, an Int from 1
to 7.

| Rate | Period | x sent | y sent | Weakest link that `rate_for` gives it, up to 64 bytes |
|-|-|-|-|-|
| `:one_half` | 1 | 1 | 1 | Any, though it needs about 1.25 dB |
| `:two_thirds` | 2 | 10 | 11 | 3 dB |
| `:three_quarters` | 3 | 101 | 110 | 4 dB |
| `:five_sixths` | 5 | 10101 | 11010 | 5 dB |
| `:seven_eighths` | 7 | 1000101 | 1111010 | 6 dB |

A longer report needs ln(size / 64) / ln(20) dB more, which is 1 dB at 1,280 bytes. If your link may
fade, pass `rate_for` the weakest ratio that you expect. A ratio of NaN gets `:one_half`.

Here's the report "ice", in hex. The sent bits are packed highest first, and padded with zeros.

| Step | Result |
|-|-|
| The report, which has 12 ones | `69 63 65` |
| Its XXH64, with a seed of 22 | `0x9476785c7bd7f3e2` |
| The low 31 bits, which have 22 ones | `0x7bd7f3e2` |
| 12 + 22 is even, so the highest bit is 1 | `0xfbd7f3e2` |
| The frame | `69 63 65 e2 f3 d7 fb` |
| The 124 bits sent at `:one_half` | `35 da 55 4b b8 be 61 54 e8 5b 2a e1 23 c4 e1 b0` |
| The 83 bits sent at `:three_quarters` | `26 86 5d 9f 46 58 7d 98 0e 58 a0` |

## What's proved, and what's only tested
The compiler proves these for every input. [DETAILS.md](DETAILS.md) has the full list, with each
proof's conditions.
- Without noise, every report comes back exactly, at every rate. It also does from any of its parts,
  up to 1,000, that include part 0.
- The package sends the same bits, and finds the same report, as a plain model that works with exact
  integers. No other report of that size fits what was heard better than the one that's returned.
- Silence is always refused. A frame always fails its checksum if just one bit is still wrong after
  correction, or if it's all zeros or all ones.
- A decoder's answer never depends on what it decoded before, or on what was heard of the padding.
- A gathering's answer never depends on the order of its parts, or on what was heard of its padding.
  A refused part changes nothing.
- The decoder's one-byte scores never overflow. `encode`, the three ways to decode and the two ways
  to add a part always return, and never panic, as long as memory lasts.
- A weaker link never gets a higher rate.

These are only tested:
- The model is the standard code, and it corrects as many errors as the standard says.
- The checksum, which every decoding checks, catches other damage. No test is long enough to measure
  one chance in 2^32, so that figure rests on XXH64 mixing well.
- A stuck receiver, which hears every bit the same, is refused for reports of up to 3 GB.
- The rates that `rate_for` picks get reports through, and so does topping up. That a longer report
  never gets a higher rate is proved from a fact about logarithms, and that fact is tested.
- Memory stays within the limits above, and four million bits are decoded in under three seconds.
- `confidence` and the simulated link follow their formulas. The link's numbers are plausible, but
  aren't fitted to a real glacier.

## Working on the package
| Where | What's there |
|-|-|
| glacier.stet, ice.stet | These are the two modules that callers import. The second is tested in ice.tests. |
| codec/, link/ | These hold the code behind each. A file x.tests tests the x.stet beside it. |
| proved.stet | It has the promises about decoding. Other claims are on the functions that they're about. |
| codec/model.stet | It's the plain model that the claims use. The tests' models are the two plain.tests files. |
| codec/proofs/, link/proofs/ | These hold the lemmas. The prover saves its long searches in proofs/. |
| test/ | It has the tests of glacier.stet, in a file for each subject, their helpers, and scripts that try large inputs and run these examples. |
| test_programs/ | It has the programs that the scripts build. |
| slow/ | It has scripts that take minutes or gigabytes, and are only run by hand. |
| examples/ | It has five programs to read and run. |
| NOTES.md | It lists the rules that a change must keep. |

Run these from the package's top folder. A change has to pass the first two.

    stet prove --thorough
    stet test --thorough --scripts
    sh slow/huge_report.sh
    stet build examples/season.stet -o tmp/season && tmp/season
