test "rows of every length are looked up, to both ends of the table" {
  table = List.filled_by(table_size, index => F32(index) / 2.0)
  for size in 0..=25 {
    indexes = List.filled_by(size, x => u16(x * 13_107 % 65_536))
    expect look_up(table, indexes) == indexes.map(index => F32(index) / 2.0)
  }
}
