// The buffers that are kept from one report to the next, and whose sizes README.md promises.

// Does what `grow_to` does, but takes no spare room. `grow_to` alone doubles a list that's full.
pub inline fn grow_exactly<T: Copy + Owned>(edit buffer: List<T>, size: Int, filler: T) {
  if size > buffer.size { buffer.reserve_exact(size - buffer.size) }
  buffer.grow_to(size, filler)
}
