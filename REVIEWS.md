# Reviews

## 2027-01-06, at 3cdcd79

### Bug: a dropout returns a wrong report, if the report's readings have their own CRC-32s
**Input.** The report has three 32-bit readings, 612, 613 and 614. Each is followed by its ordinary
CRC-32, `crc.crc32(0, reading)`, and all are lowest byte first. Encode it at `:one_half`, and hear
its 460 bits at 15, but for bits 128 to 267 (counted from 0), whose confidences are 0.

**Right answer.** `:bad_checksum`, since nothing was heard of the second reading. SPEC.md has the
checksum so that a report which defeats the code is refused. README.md says that a dropout can lose
a report, and gives each decoding one chance in 2^32 of a wrong one.

**What it did.** `decode` succeeds, with a second reading of 4,294,967,295. That reading's own CRC
is right too, so a caller who checks it isn't warned either.

    sent      64020000 266b8496  65020000 430c382e  66020000 ada38d3c
    returned  64020000 266b8496  ffffffff ffffffff  66020000 ada38d3c

`decode_padded` and `decode_gathering` return the same, at all five rates. At `:seven_eighths`, the
dropout is bits 74 to 153.

**How often.** I tried every single dropout, by start and length, on 100 such reports of random
readings at each rate. All 500 could come back wrong. From 1 dropout in 850 (`:one_half`) to 1 in
620 (`:seven_eighths`) gave a wrong report. It does take this layout. With random bytes in place of
the inner CRCs, none of 28 million dropouts did. Nor did any, in a smaller trial, with readings of
1, 2, 3, 5, 8 or 12 bytes, or with the CRC highest byte first.

### For the owner to decide
README.md or NOTES.md names each of these gaps, so they aren't counted as bugs.
1. **Padded parts 1 and 2 don't give what they would if cut** (the open question in NOTES.md). At
   `:seven_eighths`, the two exact parts of "b", heard at 15, give "b". Padded, they give
   `:bad_checksum` and no size. So do 128 of the 256 one-byte reports, and about a quarter of the
   two-byte ones. I saw no such loss from 10 to 15 bytes. Above `:one_half` an open size is the usual
   case, though: both parts together left it open for 264 of 280 rates and sizes. The count of bits
   can be short meanwhile, as 356 for 366 with 64 bytes at `:three_quarters`.
2. **One wrong part can shut out the right ones.** Take the padded part 0 of 64 bytes at
   `:three_quarters`, `:five_sixths` or `:seven_eighths`, and lose its last byte. An empty gathering
   accepts it, and then refuses the whole part as `:wrong_length`. Only `reset` helps.
3. **Another report's part can make padding count,** against rule 14 in NOTES.md. At
   `:three_quarters`, add the padded part 1 of "ic", heard at 1, and then the exact part 0 of "ice",
   heard at 4. With padding of 0 or -15 that gives "ice", and with padding of 15, `:bad_checksum`.

### What else I tried, and found no bug in
- README.md's three examples, from another project, after `stet add`.
- 95,000 calls against a plain model in Python, with and without AVX-512, on one reused decoder and
  gathering. They mixed padded, exact, cut and stray parts, ties, silence, the largest part numbers
  and more than 1,000 parts. The model took NOTES.md's rule for an open size. All agreed.
- `rate_for` at each threshold, on 64 to 500,000 random bytes, and on short reports of all 0x00 or
  0xFF. The worst lost 0.99 in 1,000, and none came back wrong.
- Silent, stuck, alternating and random receptions, for 0.5 and 5 MB. All were refused, in time that
  grew with the size, and at most 0.3 s.
- 100,000 channels on extreme sites, against the plain formula. Every confidence agreed.
- README.md's figures for brief dropouts, and its faint bit at 1,490,414,806 bytes. Both are as it
  says, and the owner has settled them. NOTES.md's 2.9 GB of zeros is too large to try here.
- A reused gathering's memory. After 10,000 bytes, a report of 10,001 doubles its room, to 96 bytes
  for each byte of the frame where README.md says 48.

## 2027-01-07, at 7d261c5
I found no new bug. The code hasn't changed since the review above, so its bug is still open.

### For the owner to decide
**Two reports can come back as a third that nobody sent, if their records have their own CRC-32s.**
README.md leaves it to the caller to know which report was heard, so this isn't counted as a bug.
But it also gives a wrong report one chance in 2^32, and here it's certain. Unlike the bug above, it
isn't confined to four-byte readings, and no 0xFF bytes give it away.

Report A has the records "pressure=612kPa" and "tilt=1.1", and B has "pressure=655kPa" and
"tilt=9.7". Each record is followed by `crc.crc32(0, record)`, lowest byte first. At `:one_half`,
add A's part 0, heard at 15 but with confidences of 0 from bit 343 on. It's refused. The probe then
takes new readings, and sends B's part 3, which is heard at 15 but with 0 before bit 343.
`decode_gathering` returns "pressure=612kPa" with "tilt=9.7", and both records' CRCs are right.
- It's the same at all five rates, with the change at 60% of the bits. With the inner CRCs highest
  byte first, all five are refused.
- `decode` returns a mixture too, if it hears the start of A and the rest of B, as when a second
  probe drowns out the first. At `:one_half`, a change at any bit from 305 to 398, of 572, does it.
- Noise alone seldom does. On steady links of -3 to 3 dB, with such readings changed after part 2,
  3 of 300,000 exchanges returned a mixture.

### What else I tried, and found no bug in
All of this was from another project, after `stet add`.
- Other builds. I sent 800 reports in padded parts, over eight sites, with the extreme seeds. A
  release, plain, `--dev`, `--debug`, `--min` and `--no-avx512` builds, JavaScript and Wasm all gave
  the same confidences and answers, and valgrind found nothing. ARM and RISC-V build, but I didn't
  run them. The runtimes for Mac and Windows aren't installed here.
- Their speed. Searching 500,000 bytes takes 0.01 s in a plain build, 0.1 s in Wasm, 3.4 s by
  `stet run`, and 6 s in JavaScript.
- A receiver's mistakes: the wrong rate or part number, a reception that's cut, late, too long,
  slipped, doubled, inverted or reversed, and bytes heard lowest bit first. The reports had up to
  199 bytes of zeros, 0xFF, text, random bytes or another report's encoding. Of 74 million calls, 11
  million failed the checksum, and none gave a wrong report.
- `rate_for` at each threshold, on 64 to 500,000 bytes of zeros, 0xFF, text and small numbers. Zeros
  fare worse than 0xFF, but the worst lost 1.05 in 1,000, and none came back wrong.
- A report of 600 MB through the ice, whose 5.5 billion bits don't fit a 32-bit count. It came back
  in 24 s, with 6.5 GB.
- Logs of 20 MB that fade away as they're sent, and gatherings of up to 50 MB that get part 0 last.
  Time grew with the size. Until part 0 comes, the decoder can need README.md's 64 more bytes for
  each byte of the frame, even on a good link.
- Sixteen links in tasks, copies of a channel, gathering and decoder made between parts, and writing
  over a returned report. None changed an answer.
- The five programs in examples/. Their losses and counts of bits agree with README.md.
