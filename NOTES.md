# Notes

## What must always hold
1. Without noise, every report comes back exactly, at every rate. That's so whether it's sent whole,
   or as any of its parts that include part 0.
2. The decoder's byte metrics never overflow, however long or noisy a report is.
3. The path that the decoder chooses scores as well as a plain decoder's with wide integers. If
   several paths tie for the best score, it always takes the same one.
4. A bit that wasn't sent counts for nothing, and a doubtful bit counts for less than a sure one.
5. A report whose checksum fails is refused. At every size, a frame with one bit changed fails it,
   and so does a frame of all zeros or all ones. Silence, in which every confidence is 0, fails with
   `:bad_checksum` at any length that a report has. A receiver that hears every bit as a 0 is always
   refused, and one that hears every bit as a 1 is refused for any report of up to 3 GB.
6. Whatever a report holds, even checksums of its own, damage gives a report that nobody sent only
   about once in 2^32 decodings. That's never if an odd number of the frame's bits are wrong, and
   once in 2^31 if an even number are. Damage includes a dropout and a change to another report, but
   not forgery.
7. A decoder reuses its buffers, and never allocates for a reception that it has decoded before.
   Nothing that it decoded before changes its next answer.
8. A few million bits are decoded in seconds at most.
9. A gathering's answer depends only on the parts that it accepted, and never on their order or on
   when it was decoded. Part 0 alone gives exactly the answer that `decode` gives for it. A refused
   part changes nothing.
10. A gathering holds 48 bytes for each byte of the longest frame so far, and at most 1 KB more,
    however many parts it has and however it's reused. Once it's emptied, gathering and decoding the
    same parts again allocates nothing.
11. What's heard of the padding never changes an answer, so a padded reception gives the report or
    refusal that it would with its padding cut off. A gathering's padding is whatever lies past a
    part's bits for the size that the gathering settles on.
12. A longer report, or a weaker link, never gets a higher rate.
13. A channel's confidences depend only on its site, its seed and the calls made on it, and are the
    same on every processor.

## Other rules
- An empty report is allowed, and costs the bits of its checksum and tail.
- A gathering accepts a part whose confidences are all 0. Its length says as much about the size as
  any other part's, and it counts toward the 1,000 parts.
- A probe that drifts past the largest float stops there. Nothing is heard of it, or of any probe
  that's more than about 10^15 fades away, where the signal's strength is NaN.
