// Text for tests, which has the repeats that generated bytes seldom do.

import random

const words: [Str] = [
  "<li>",
  "</li>\n",
  "<a href=\"/courses/",
  "\">",
  "</a>",
  "lecture ",
  "lectures ",
  "seminar ",
  "the ",
  "room ",
  "    ",
  "Faculty of ",
  "Law",
  "Letters",
  "é",
  "2027",
  ", ",
]

pub type Piece = words(u8) | noise(u8) | run(u8, u8) | again(back: u16, length: u8)
pub type Pieces<most> = List<Piece> where it.size <= most

pub fn text_of(pieces: [Piece], seed: Int = 1) -> List<u8> {
  var text = List<u8>(), rng = random.new(seed)
  for piece in pieces {
    match piece {
      :words(count) => for _ in 0..count { text.extend(words[rng.below(words.size)]) }
      :noise(count) => for _ in 0..count { text.push(u8(rng.below(256))) }
      :run(byte, count) => text.grow_by(count, byte)
      :again(back, length) => if not text.is_empty() {
        from = text.size - 1 - back % text.size
        for i in 0..length { text.push(text[from + i]) }
      }
    }
  }

  text
}

pub fn page(size: Size, seed: Int = 1) -> List<u8> {
  text_of(List.filled(size / 200 + 1, Piece.words(100)), seed)[..size]
}

pub fn noise(size: Size, seed: Int = 1) -> List<u8> {
  text_of(List.filled(size / 200 + 1, Piece.noise(200)), seed)[..size]
}

// Noise from an alphabet of `count` bytes. A few letters make few contexts, whose tables fill up.
pub fn letters(size: Size, count: u8, seed: Int = 1, first: u8 = 0) -> List<u8> {
  noise(size, seed).map(byte => first + byte % count)
}
