# Notes

## Open questions
- Is one chance in 2^31 near enough to rule 16's "about once in 2^32"? One of the checksum's 32 bits
  is a parity bit, which makes rule 17 certain at every size. So damage to an odd number of a
  frame's bits never passes, and damage to an even number passes once in 2^31 times. That's once in
  2^32 on average, and at worst twice as often. A plain hash would even it out, and lose rule 17.

## What must always hold
1. Without noise, every report comes back exactly, at every rate.
2. The decoder's byte metrics never overflow, however long or noisy a report is.
3. The path that the decoder chooses scores as well as a plain decoder's with wide integers.
4. A report whose checksum fails is refused, and silence is never taken for a report.
5. A bit that wasn't sent counts for nothing, and a doubtful bit counts for less than a sure one.
6. A decoder reuses its buffers, and never allocates for a reception that it has decoded before.
   Nothing that it decoded before changes its next answer.
7. A few million bits are decoded in seconds at most.
8. A channel's confidences depend only on its site, its seed and the calls made on it, and are the
   same on every processor.
9. A longer report, or a weaker link, never gets a higher rate.
10. A gathering's answer depends only on the parts that it accepted, and never on their order or on
    when it was decoded. A refused part changes nothing.
11. Part 0 alone gives exactly the answer that `decode` gives for it.
12. Without noise, any of a report's parts that include part 0 give that report back, at every rate.
13. A gathering holds 48 bytes for each byte of the longest frame so far, and at most 1 KB more,
    however many parts it has and however it's reused. Once it's emptied, gathering and decoding the
    same parts again allocates nothing.
14. What's heard of the padding never changes an answer. A gathering's padding is whatever lies past
    a part's bits for the size that the gathering settles on.
15. Decoding a padded reception gives the same report or refusal as decoding it with its padding cut
    off.
16. Whatever a report holds, even checksums of its own, a dropout or a change to another report
    gives a report that nobody sent only about once in 2^32 decodings. Forgery is out of scope.
17. A frame with one bit changed is always refused, and so is a frame of all zeros or all ones.

## Other rules
- An empty report is allowed, and costs the bits of its checksum and tail.
- Silence, in which every confidence is 0, fails with `:bad_checksum` at any length that a report
  has.
- A receiver that hears every bit as a 0 is always refused. One that hears every bit as a 1 is
  refused for any report of up to 3 GB, and past that it's judged by the checksum like any damage.
- If several paths tie for the best score, the decoder takes one of them, and always the same one.
- A part whose confidences are all 0 is accepted like any other. Its length says as much about the
  size, and it counts toward the 1,000 parts.
- While a gathering's size is open, it refuses a part that fits none of the sizes that are left. Its
  count of bits is that of the smallest of them, and decoding it fails with `:bad_checksum`.
- A probe that drifts past the largest float stops there. Nothing is heard of it, or of any probe
  that's more than about 10^15 fades away, where the signal's strength is NaN.
