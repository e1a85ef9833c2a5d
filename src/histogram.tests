fn of_rows(rows: Size, add_row: fn(edit Histogram, Int)) -> Histogram {
  var all = Histogram.new()
  for first in 0..rows by 7 {
    var part = Histogram.new()
    for row in first..min(first + 7, rows) { add_row(edit part, row) }
    all.merge(part)
  }

  all
}

test "the median is the middle of the sorted values" (values: List<u16>) {
  counted = of_rows(values.size, (edit counts, row) => counts.add_all([values[row]]))
  middle = (values.size + 1) / 2 - 1
  expect percentile(counted.bins(), 50, bin => bin.count) == values.sorted().get(middle)
  for index in [-1, 0, middle, values.size - 1, values.size] {
    expect counted.value_at(index) == values.sorted().get(index)
  }
}

test "rows that are counted apart and then merged are each counted once" {
  counted =
    of_rows(1000, (edit counts, row) => counts.add_all([if row % 4 == 0 { 65_535 } else { 0 }]))
  expect counted.bins() == [Bin { value: 0, count: 750 }, Bin { value: 65_535, count: 250 }]
}

test "the range grows in both directions, and keeps its counts" (rows: List<List<u16>>) {
  var counted = Histogram.new()
  for row in rows { counted.add_all(row) }
  expect counted.bins() == rows.flatten()
    .sorted()
    .chunks_by(value => value)
    .map(run => Bin { value: run[0], count: run.size })
}
