import ./contexts { context_at, table_of }
import ./rings { Rings }
import ./samples { noise }
import ./tokens { max_depth }

type DepthBits = Int where 4 <= it <= 10
type Length = Int where 1 <= it <= 5000

fn slots_of<T: Places>(tables: T, table: Table) -> List<Int> {
  List.filled_by(max_depth, slot => Int(tables.place_in(table, slot)))
}

// Compares layers with rings that were given every place of the sample and of the text after it.
fn expect_as_rings(sample: [u8], rest: [u8], depth: Depth) {
  text = concat([[u8(0); context_size], sample, rest])
  ready = Frozen.of(Prepared.new(sample))
  var layers = Layers.new(ready, depth, text.size - ready.end, proof_only(text))
  var rings = Rings.new(depth), used = Set<Table>()
  for place in context_size..text.size {
    table = table_of(context_at(text, place))
    used.add(table)
    rings.open(table)
    rings.add(table, place)
    if place >= ready.end { layers.add(table, place) }
  }

  for table in used { expect slots_of(layers, table) == slots_of(rings, table) }
}

test "layers agree with rings" (depth_bits: DepthBits, sample_size: Length, size: Length) {
  letters = noise(sample_size + size - 1).map(byte => byte % 2)
  expect_as_rings(letters[..sample_size], letters[sample_size..], 1 << depth_bits)
}

test "they hold the longest sample, and the longest text in one table" {
  sample = List.filled(prepared.max_size, u8(7))
  expect_as_rings(sample, List.filled(each(5, most_places - 4), u8(7)), max_depth)
}
