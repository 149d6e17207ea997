import ./contexts { context_at, table_of }
import ./rings { Rings }
import ./table_helpers { DepthBits, slots_of }
import ./texts { letters }
import ./tokens { max_depth }

type Length = Int where 1 <= it <= 5000

// Compares layers with rings that were given every place of the sample and of the text after it.
fn expect_as_rings(sample: [u8], rest: [u8], depth: Depth) {
  text = concat([[u8(0); context_size], sample, rest])
  prepared = Frozen.of(Prepared.new(sample))
  var layers = Layers.new(prepared, depth, text.size - prepared.end, proof_only(text))
  var rings = Rings.new(depth), used = Set<Table>()
  for place in context_size..text.size {
    table = table_of(context_at(text, place))
    used.add(table)
    rings.open(table)
    rings.add(table, place)
    if place >= prepared.end { layers.add(table, place) }
  }

  for table in used { expect slots_of(layers, table) == slots_of(rings, table) }
}

test "layers agree with rings" (depth_bits: DepthBits, sample_size: Length, size: Length) {
  text = letters(sample_size + size - 1, 2)
  expect_as_rings(text[..sample_size], text[sample_size..], 1 << depth_bits)
}

test "layers hold the longest sample, and the longest text in one table" {
  sample = List.filled(prepared.max_size, u8(7))
  expect_as_rings(sample, List.filled(each(5, most_places - 4), u8(7)), max_depth)
}
