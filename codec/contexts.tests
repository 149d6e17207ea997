test "hashing a row at a time gives each place's table" (seed: u16, count: u8) {
  text = List.filled_by(300, i => u8.wrap((Int(seed) + i) * (Int(seed) + i * i) / 7))
  var visited = List<(Int, Int)>()
  each_table(text, 5, count, (i, table) => visited.push((i, table)))
  expect visited == List.filled_by(count, i => (i, Int(table_of(context_at(text, 5 + i)))))
}
