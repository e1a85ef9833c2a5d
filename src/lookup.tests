test "a row is looked up, to both ends of the table" {
  table = List.filled_by(table_size, index => F32(index) / 2.0)
  var indexes = [i32(0); lanes]
  for k in 0..lanes { indexes[k] = i32(k * 13_107 % 65_536) }
  expect gather(table, indexes).list() == indexes.map(index => F32(index) / 2.0)
}
