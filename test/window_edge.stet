// Repeats a phrase from exactly as far back as the default window reaches, and from one byte
// further. The phrase is noise, so the stream's size shows whether it was copied.

import random
import rolz

const window_size = 4 * 1024 * 1024
const phrase_size = 2000

fn is_copied(level: rolz.Level, lead: Size, distance: Size) -> Bool {
  var rng = random.new(1)
  phrase = List.filled_by(phrase_size, _ => u8(1 + rng.below(255)))
  once = concat([List.filled(lead, u8(0)), phrase, List.filled(distance - phrase_size, u8(0))])
  twice = concat([once, phrase])

  options = rolz.Options { level }
  stream = rolz.compress(twice, options)
  if rolz.decompress(stream) != twice { panic("the text didn't come back") }

  // A copy takes a few bytes. Literals take about two thirds of their size, since the odds have
  // seen them before.
  added = stream.size - rolz.compress(once, options).size
  if 10 < added < phrase_size / 2 { panic("the repeat took {added} bytes") }
  added <= 10
}

fn main() {
  for level in [1, 4, 7] {
    // After the longer lead, both ends have slid their windows by the time of the repeat.
    for lead in [0, 3_000_000] {
      case = "at level {level}, after {lead} bytes"
      if not is_copied(level, lead, window_size) { panic("the window's edge was missed {case}") }
      if is_copied(level, lead, window_size + 1) { panic("a copy left the window {case}") }
    }
  }
}
