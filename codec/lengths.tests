test "a length fits just the sizes whose part has that many bits, or fills that many bytes" {
  (rate, number, is_padded) = (each(Rate.all), each(0..3), each(false, true))
  sent_lengths = List.filled_by(200, size => {
    sent = parts.encode(rate, number, List.filled(size + 4, 0))
    if is_padded { 8 * sent.bytes.size } else { sent.size }
  })

  for length in 0..300 {
    sizes = fitting_sizes(rate, number, length, is_padded)
    expect sizes?.least == sent_lengths.find(length)
    expect sizes?.most == sent_lengths.find_last(length)
  }
}
