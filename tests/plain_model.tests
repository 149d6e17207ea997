// What the plain reader and the plain writer share. It follows FORMAT.md, and not the package.

import sha256

pub const length_starts = [3, 4, 5, 6, 7, 8, 9, 11, 13, 17, 21, 29, 45, 77, 141, 269, 4365]
pub const slot_starts = [0, 1, 2, 3, 4, 6, 8, 12, 16, 24, 32, 48, 64, 128, 256, 512, 1024]

// `starts` ends with 32768.
pub data Odds { starts: List<Int>, rate: Int = 32767 }

pub fn Odds.new(n: Int) -> Odds { Odds { starts: List.filled_by(n + 1, k => k * 32768 / n) } }

pub fn Odds.learn(edit self, symbol: Int) {
  n = @starts.size - 1
  for k in 1..n {
    target = if k <= symbol { k } else { 32768 - n + k }
    @starts[k] += ((target - @starts[k]) * @rate).floor_div(65536)
  }

  @rate += ((512 - @rate) * @rate).floor_div(65536)
}

pub type Use =
  | kind_after_byte(u8)
  | kind_after_tokens(Bool, Bool)
  | low_bits_after_byte(u8, Int)
  | low_bits(Int)
  | slot_group

pub fn crc32(earlier: Int, bytes: [u8]) -> Int {
  var register = earlier ^ 0xffff_ffff
  for byte in bytes {
    register ^= Int(byte)
    for _ in 0..8 { register = (register / 2) ^ (register % 2 * 0xedb8_8320) }
  }

  register ^ 0xffff_ffff
}

// Both this and the package use std's SHA-256, so same_bytes.tests has a stream that didn't.
pub fn first_checksum(header: [u8], sample: [u8]) -> Int {
  crc32(0, if sample.is_empty() { copy header } else { concat([header, sha256.sha256(sample)]) })
}
