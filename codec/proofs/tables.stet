// Why looking up a word's bytes gives the XOR of its bits' images.

part of groups

// The XOR of the images of the lowest `count` bits of this byte of a word.
spec fn bits_image(images: [u64; 64], byte: Int, value: u8, count: Int) -> u64 {
  require 0 <= byte < 8, count <= 8

  if count <= 0 { return 0 }
  last = if (value >> (count - 1)) & 1 == 1 { images[8 * byte + count - 1] } else { 0 }
  bits_image(images, byte, value, count - 1) ^ last
}

spec fn is_row(images: [u64; 64], byte: Int, row: [u64; 256], count: Int) -> Bool {
  require 0 <= byte < 8, count <= 256

  every value in 0..count { row[value] == bits_image(images, byte, u8(value), 8) }
}

proof fn image_of_byte(images: [u64; 64], word: u64, byte: Int, count: Int) {
  require 0 <= byte < 8, 0 <= count <= 8
  claim image(images, word, 8 * byte + count)
    == image(images, word, 8 * byte) ^ bits_image(images, byte, u8.wrap(word >> (8 * byte)), count)

  if count > 0 {
    image_of_byte(images, word, byte, count - 1)
    value = u8.wrap(word >> (8 * byte))
    xor_regroups(
      image(images, word, 8 * byte),
      bits_image(images, byte, value, count - 1),
      images[8 * byte + count - 1],
    )
    prove has_bit(word, 8 * byte + count - 1)
      == ((u8.wrap(word >> (8 * byte)) >> (count - 1)) & 1 == 1)
  }
}

proof fn xor_regroups(a: u64, b: u64, c: u64) { claim (a ^ b) ^ c == a ^ (b ^ c) }
