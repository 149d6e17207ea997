import ./contexts { Places, context_at, nowhere, table_of }
import ./rings { Rings }

type End { window: Window = Window.new(40), tables: Rings = Rings.new(16) }

fn End.add(edit self, byte: u8) {
  @window.text.push(byte)
  table = table_of(context_at(@window.text, @window.at))
  @tables.open(table)
  @tables.record(table, @window.at)
  @window.at += 1
}

// How far back each slot of the current context is, if it can be named.
fn End.distances(self) -> List<Int?> {
  at = @window.at
  List.filled_by(16, slot => {
    place = @tables.place_in(table_of(context_at(@window.text, at)), slot)
    if place >= oldest_for(at, @window.size) { at - place } else { none }
  })
}

test "sliding changes nothing that a copy can name" (pattern: [Bool; 11]) {
  var sliding = End {}, whole = End {}
  for i in 0..400 {
    byte: u8 = if pattern[i * i % 11] { 'a' } else { 0 }
    sliding.add(byte)
    whole.add(byte)
    if sliding.window.slide(sliding.tables.size()) is some(count) {
      sliding.tables.drop_text(count)
    }

    expect sliding.distances() == whole.distances()
    expect sliding.window.text.last_items(42) == whole.window.text.last_items(42)
  }

  expect sliding.window.text.size < 150
}

expect oldest_for(context_size, 40) > nowhere

test "a new window has as much of a sample as a copy can reach, and the context before that" {
  sample = "abcdef".first_bytes(each(0..=6))
  window = Window.new(3, sample)
  expect window.text == concat([[u8(0); 2], sample]).last_items(5) and window.waiting_size() == 0
}
