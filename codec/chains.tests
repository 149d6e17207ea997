import ./rings { Rings }
import ./table_helpers { DepthBits, Which, few_tables, slots_of }
import ./tokens { max_depth }

type Runs = List<(Which, u8)> where it.size <= 12

test "chains agree with rings" (depth_bits: DepthBits, runs: Runs) {
  var chains = Chains.new(1 << depth_bits, 4000), rings = Rings.new(1 << depth_bits), next = 1
  for (which, times) in runs {
    rings.open(few_tables[which])
    for _ in 0..times {
      chains.add(few_tables[which], next)
      rings.add(few_tables[which], next)
      next += 1
    }
  }

  for table in few_tables { expect slots_of(chains, table) == slots_of(rings, table) }
}

test "chains hold the highest place, and the deepest slot" {
  var chains = Chains.new(max_depth, most_places)
  for place in 1..most_places { chains.add(7, place) }
  expect slots_of(chains, 7) == List.filled_by(max_depth, slot => most_places - 1 - slot)
}
