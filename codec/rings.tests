import ./table_helpers { Which, few_tables, slots_of }
import ./tokens { max_depth }

type Step = record(Which, times: u8) | drop_text(u8)
type Steps = List<Step> where it.size <= 12

// Compares a table with a list of its places, newest first.
fn expect_holds(rings: Rings, table: Table, expected: [Int]) {
  expect slots_of(rings, table)
    == List.filled_by(max_depth, slot => expected.get(slot) else nowhere)
}

test "rings agree with plain lists" (depth_bits: DepthBits, steps: Steps) {
  depth = 1 << depth_bits
  var rings = Rings.new(depth), lists = List.filled(3, List<Int>()), next = 1
  for step in steps {
    match step {
      :record(which, times) => for _ in 0..times {
        rings.open(few_tables[which])
        rings.record(few_tables[which], next)
        lists[which].insert(0, next)
        lists[which].truncate(depth)
        next += 1
      }
      :drop_text(most) => {
        count = min(Int(most), next - 1)
        rings.drop_text(count)
        for edit list in lists { list = list.map(place => max(place - count, nowhere)) }
        next -= count
      }
    }
  }

  for which, table in few_tables { expect_holds(rings, table, lists[which]) }
}

test "a busy table keeps just its latest places, and doesn't grow" {
  depth = each(16, 128, 1024)
  count = each(1024, 1025, (1 << 15) + 1030)
  var rings = Rings.new(depth)
  for place in 1..=count {
    rings.open(7)
    rings.record(7, place)
  }

  expect_holds(rings, 7, List.filled_by(depth, slot => count - slot))
  expect rings.size() == max(2 * depth, group_size)
}
