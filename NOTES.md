# Notes

## What must always hold
1. Without noise, every report comes back exactly, at every rate.
2. The decoder's byte metrics never overflow, however long or noisy a report is.
3. The path that the decoder chooses scores as well as a plain decoder's with wide integers.
4. A report whose checksum fails is refused, and silence is never taken for a report.
5. A bit that wasn't sent counts for nothing, and a doubtful bit counts for less than a sure one.
6. A decoder reuses its buffers, and never allocates for a reception that it has decoded before.
   Nothing that it decoded before changes its next answer.
7. A few million bits are decoded in seconds at most.
8. A channel's confidences depend only on its site, its seed and the calls made on it, and are the
   same on every processor.
9. A longer report, or a weaker link, never gets a higher rate.
10. A gathering's answer depends only on the parts that it accepted, and never on their order or on
    when it was decoded. A refused part changes nothing.
11. Part 0 alone gives exactly the answer that `decode` gives for it.
12. Without noise, any of a report's parts that include part 0 give that report back, at every rate.
13. A gathering's memory grows with the report's size, and not with the number of parts. Once it's
    emptied, gathering and decoding the same parts again allocates nothing.

## Other rules
- An empty report is allowed, and costs the bits of its checksum and tail.
- Silence, in which every confidence is 0, fails with `:bad_checksum` at any length that a report
  has.
- A receiver that hears every bit as a 0 can't be told from a report that really sends only zeros.
  There is one: 2,923,630,140 zero bytes have a checksum of zero, and are returned like any others.
- If several paths tie for the best score, the decoder takes one of them, and always the same one.
- A part whose confidences are all 0 is accepted like any other. It fixes the size, and counts toward
  the 1,000 parts.
- A probe that drifts past the largest float stops there. Nothing is heard of it, or of any probe
  that's more than about 10^15 fades away, where the signal's strength is NaN.
