import ./rings { Rings }
import ./tokens { max_depth }

type Which = Int where 0 <= it < 3
type DepthBits = Int where 4 <= it <= 10
type Runs = List<(Which, u8)> where it.size <= 12

const samples: [Table; 3] = [0, 77, table_count - 1]

fn slots_of<T: Places>(tables: T, table: Table) -> List<Int> {
  List.filled_by(max_depth, slot => Int(tables.place_in(table, slot)))
}

test "chains agree with rings" (depth_bits: DepthBits, runs: Runs) {
  var chains = Chains.new(1 << depth_bits, 4000), rings = Rings.new(1 << depth_bits), next = 1
  for (which, times) in runs {
    rings.open(samples[which])
    for _ in 0..times {
      chains.add(samples[which], next)
      rings.add(samples[which], next)
      next += 1
    }
  }

  for table in samples { expect slots_of(chains, table) == slots_of(rings, table) }
}

test "they hold the highest place, and the deepest slot" {
  var chains = Chains.new(max_depth, most_places)
  for place in 1..most_places { chains.add(7, place) }
  expect slots_of(chains, 7) == List.filled_by(max_depth, slot => most_places - 1 - slot)
}
