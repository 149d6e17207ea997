// What the tests of each kind of table share.

import ./contexts { Places, Table, table_count }
import ./tokens { max_depth }

pub type DepthBits = Int where 4 <= it <= 10

// With only a few tables to choose from, generated steps often use the same one.
pub const few_tables: [Table; 3] = [0, 77, table_count - 1]
pub type Which = Int where 0 <= it < 3

pub fn slots_of<T: Places>(tables: T, table: Table) -> List<Int> {
  List.filled_by(max_depth, slot => Int(tables.place_in(table, slot)))
}
