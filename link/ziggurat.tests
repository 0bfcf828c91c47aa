// Random draws seldom land on the edge of a core, so this tries both sides of each one.
test "a point is only taken to be in its core if it is" {
  for n in 0..256 {
    edge =
      (F64(1 << 23) * layers.widths[n + 1] / layers.widths[n]).to_int() else panic("it's finite")
    for steps in [-edge - 2, -edge - 1, -edge, edge, edge + 1] {
      short = u32((n << 24) + (1 << 23) + steps)
      expect may_be_outside_core(short, layer_of(short))
      expect judge(point(short, layer_of(short)), short, 0) == unsure
    }
  }
}
