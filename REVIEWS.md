# Reviews

## 2027-01-06, at 3cdcd79

### Bug: a dropout returns a wrong report, if the report's readings have their own CRC-32s
**Input.** The report has three 32-bit readings, 612, 613 and 614. Each is followed by its ordinary
CRC-32, `crc.crc32(0, reading)`, and all are lowest byte first. Encode it at `:one_half`, and hear
its 460 bits at 15, but for bits 128 to 267 (counted from 0), whose confidences are 0.

**Right answer.** `:bad_checksum`, since nothing was heard of the second reading. SPEC.md has the
checksum so that a report which defeats the code is refused. README.md says that a dropout can lose
a report, and gives each decoding one chance in 2^32 of a wrong one.

**What it did.** `decode` succeeds, with a second reading of 4,294,967,295. That reading's own CRC
is right too, so a caller who checks it isn't warned either.

    sent      64020000 266b8496  65020000 430c382e  66020000 ada38d3c
    returned  64020000 266b8496  ffffffff ffffffff  66020000 ada38d3c

`decode_padded` and `decode_gathering` return the same, at all five rates. At `:seven_eighths`, the
dropout is bits 74 to 153.

**How often.** I tried every single dropout, by start and length, on 100 such reports of random
readings at each rate. All 500 could come back wrong. From 1 dropout in 850 (`:one_half`) to 1 in
620 (`:seven_eighths`) gave a wrong report. It does take this layout. With random bytes in place of
the inner CRCs, none of 28 million dropouts did. Nor did any, in a smaller trial, with readings of
1, 2, 3, 5, 8 or 12 bytes, or with the CRC highest byte first.

### For the owner to decide
README.md or NOTES.md names each of these gaps, so they aren't counted as bugs.
1. **Padded parts 1 and 2 don't give what they would if cut** (the open question in NOTES.md). At
   `:seven_eighths`, the two exact parts of "b", heard at 15, give "b". Padded, they give
   `:bad_checksum` and no size. So do 128 of the 256 one-byte reports, and about a quarter of the
   two-byte ones. I saw no such loss from 10 to 15 bytes. Above `:one_half` an open size is the usual
   case, though: both parts together left it open for 264 of 280 rates and sizes. The count of bits
   can be short meanwhile, as 356 for 366 with 64 bytes at `:three_quarters`.
2. **One wrong part can shut out the right ones.** Take the padded part 0 of 64 bytes at
   `:three_quarters`, `:five_sixths` or `:seven_eighths`, and lose its last byte. An empty gathering
   accepts it, and then refuses the whole part as `:wrong_length`. Only `reset` helps.
3. **Another report's part can make padding count,** against rule 14 in NOTES.md. At
   `:three_quarters`, add the padded part 1 of "ic", heard at 1, and then the exact part 0 of "ice",
   heard at 4. With padding of 0 or -15 that gives "ice", and with padding of 15, `:bad_checksum`.

### What else I tried, and found no bug in
- README.md's three examples, from another project, after `stet add`.
- 95,000 calls against a plain model in Python, with and without AVX-512, on one reused decoder and
  gathering. They mixed padded, exact, cut and stray parts, ties, silence, the largest part numbers
  and more than 1,000 parts. The model took NOTES.md's rule for an open size. All agreed.
- `rate_for` at each threshold, on 64 to 500,000 random bytes, and on short reports of all 0x00 or
  0xFF. The worst lost 0.99 in 1,000, and none came back wrong.
- Silent, stuck, alternating and random receptions, for 0.5 and 5 MB. All were refused, in time that
  grew with the size, and at most 0.3 s.
- 100,000 channels on extreme sites, against the plain formula. Every confidence agreed.
- README.md's figures for brief dropouts, and its faint bit at 1,490,414,806 bytes. Both are as it
  says, and the owner has settled them. NOTES.md's 2.9 GB of zeros is too large to try here.
- A reused gathering's memory. After 10,000 bytes, a report of 10,001 doubles its room, to 96 bytes
  for each byte of the frame where README.md says 48.
