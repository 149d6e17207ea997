import ./tables { nowhere }

fn Window.add(edit self, byte: u8) {
  @text.push(byte)
  @tables.record(@context_at(@at), @at)
  @at += 1
}

// How far back each slot of the current context is, if it can be named.
fn Window.distances(self) -> List<Int?> {
  List.filled_by(16, slot => {
    place = @tables.place_in(@context_at(@at), slot)
    if place >= @oldest_for(@at) { @at - place } else { none }
  })
}

test "sliding changes nothing that a copy can name" (pattern: [Bool; 11]) {
  var sliding = Window.new(40, 16), whole = Window.new(40, 16)
  for i in 0..400 {
    byte: u8 = if pattern[i * i % 11] { 'a' } else { 0 }
    sliding.add(byte)
    whole.add(byte)
    sliding.slide()
    expect sliding.distances() == whole.distances()
    expect sliding.text.last_items(42) == whole.text.last_items(42)
  }

  expect sliding.text.size < 150
}

expect Window.new(40, 16).oldest_for(context_size) > nowhere
