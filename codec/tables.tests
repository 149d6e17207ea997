import ./tokens { max_depth }

type Which = Int where 0 <= it < 3
type Tag = u8 where it < 3
type DepthBits = Int where 4 <= it <= 10
type Step = record(Which, Tag, times: u8) | drop_text(u8)
type Steps = List<Step> where it.size <= 12

const samples: [Context; 3] = [0, 0x2020, 0x6874]

// Compares a table with a list of its tags and places, newest first.
fn expect_holds(tables: Tables, context: Context, expected: [(u8, Int)], oldest: Place) {
  for slot in 0..max_depth {
    expect tables.place_in(context, slot) == (expected.get(slot)?.1 else nowhere)
  }

  for tag in [u8(0), 1, 2] {
    var visited = List<(Int, Int)>(), wanted = List<(Int, Int)>()
    tables.each_tagged(context, tag, oldest, (slot, place) => visited.push((slot, place)))
    for slot, (its_tag, place) in expected {
      if its_tag == tag and place >= oldest { wanted.push((slot, place)) }
    }

    expect visited == wanted
  }
}

test "tables agree with plain lists" (depth_bits: DepthBits, steps: Steps, too_old: u8) {
  depth = 1 << depth_bits
  var tables = Tables.new(depth), lists = List.filled(3, List<(u8, Int)>()), next = 1
  for step in steps {
    match step {
      :record(which, tag, times) => for _ in 0..times {
        tables.record(samples[which], next, tag)
        lists[which].insert(0, (tag, next))
        lists[which].truncate(depth)
        next += 1
      }
      :drop_text(most) => {
        count = min(Int(most), next - 1)
        tables.drop_text(count)
        for edit list in lists {
          list = list.map(((tag, place)) => (tag, max(place - count, nowhere)))
        }

        next -= count
      }
    }
  }

  for which, context in samples {
    expect_holds(tables, context, lists[which], Int(too_old) + 1)
  }
}

test "a busy table keeps just its latest places, and stops growing" {
  depth = each(16, 128, 1024)
  count = each(1024, 1025, (1 << 15) + 1030)
  var tables = Tables.new(depth)
  for place in 1..=count { tables.record(7, place, u8(place % 3)) }
  expect_holds(tables, 7, List.filled_by(depth, slot => (u8((count - slot) % 3), count - slot)), 1)
  expect tables.size() < group_size + 2 * depth
}
