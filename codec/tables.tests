import ./contexts { nowhere }
import ./table_helpers { DepthBits, Which, few_tables }

type Tag = u8 where it < 3
type Step = record(Which, Tag, times: u8) | drop_text(u8)
type Steps = List<Step> where it.size <= 12

fn lanes_in(take lanes: Lanes) -> List<Int> {
  var list = List<Int>()
  while not lanes.is_empty() { list.push(lanes.take_first()) }
  list
}

// The slots and places that a search would look at. `is_own` stands for its test of the context.
fn Tables.search(self, table: Table, tag: u8, is_own: fn(Int) -> Bool) -> List<(Int, Int)> {
  var found = List<(Int, Int)>(), group = @rings.first_group(table)
  loop {
    for lane in lanes_in(@tagged(group, tag)) {
      place = Int(@rings.places[group + lane])
      if place != nowhere and is_own(place) {
        found.push((@rings.slot_at(table, group + lane), place))
      }
    }

    if @rings.is_last_group(group) { return found.sorted() }
    group += group_size
  }
}

// Compares a table with a list of its tags and places, newest first.
fn expect_holds(tables: Tables, table: Table, expected: [(u8, Int)], others: Set<Int>) {
  for tag in [u8(0), 1, 2] {
    var wanted = List<(Int, Int)>()
    for slot, (its_tag, place) in expected {
      if its_tag == tag and place != nowhere { wanted.push((slot, place)) }
    }

    expect tables.search(table, tag, place => not others.has(place)) == wanted
    expect wanted.is_empty() or not tables.surely_lacks(table, tag)
  }
}

test "tables agree with plain lists" (depth_bits: DepthBits, steps: Steps) {
  depth = 1 << depth_bits
  var tables = Tables.new(depth), lists = List.filled(3, List<(u8, Int)>()), next = 1
  for step in steps {
    match step {
      :record(which, tag, times) => for _ in 0..times {
        tables.open(few_tables[which])
        tables.record(few_tables[which], next, tag)
        lists[which].insert(0, (tag, next))
        lists[which].truncate(depth)
        next += 1
      }
      :drop_text(most) => {
        count = min(Int(most), next - 1)
        tables.drop_text(count)
        for edit list in lists {
          list = list.map(((tag, place)) => (tag, max(place - count, nowhere)))
        }

        next -= count
      }
    }
  }

  for which, table in few_tables {
    others = [lists[(which + 1) % 3], lists[(which + 2) % 3]].flatten().map(entry => entry.1)
    expect_holds(tables, table, lists[which], Set.of(others))
  }
}

test "a search of a busy table sees just its latest places, even once some are dropped" {
  depth = each(16, 128, 1024)
  count = each(1024, 1025, (1 << 15) + 1030)
  dropped = each(0, count - 300, count - 3)
  var tables = Tables.new(depth)
  tables.open(7)
  for place in 1..=count { tables.record(7, place, u8(place % 3)) }
  tables.drop_text(dropped)
  expected = List.filled_by(depth, slot => (u8((count - slot) % 3), max(count - slot - dropped, 0)))
  expect_holds(tables, 7, expected, Set())
}

test "a filter keeps the lanes that pass" (low: u64, high: u64, step: u8) {
  lanes = Lanes { low, high }
  expect lanes_in(lanes.filter(lane => lane * step % 3 == 0))
    == lanes_in(lanes).filter(lane => lane * step % 3 == 0)
}

test "a planned text's tables hold the same places, in much less room" {
  depth = each(256, 1024)
  text = concat([[u8(0); 2], "ab".repeat(each(128, 129, 300)), List.filled_by(200, k => u8(k))])
  var planned = Tables.new(depth), unplanned = Tables.new(depth)
  planned.plan_for(text)
  tables = List.filled_by(text.size - 2, i => table_of(context_at(text, i + 2)))
  for i, table in tables {
    is_own = List.filled_by(i + 2, place => place >= 2 and tables[place - 2] == table)
    expect planned.search(table, 1, place => is_own[place])
      == unplanned.search(table, 1, place => is_own[place])

    planned.open(table)
    planned.record(table, i + 2, 1)
    unplanned.open(table)
    unplanned.record(table, i + 2, 1)
  }

  expect planned.rings.size() <= 200 * group_size + 6 * depth
}
