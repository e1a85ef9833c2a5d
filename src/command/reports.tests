// Writes out the reports that the command's tests expect.

// The dead line's text, if the first `count` pixels of a panel that's this wide are dead.
pub fn first_dead(count: Int, width: Int) -> Text {
  require count >= 10

  ten = List.filled_by(10, i => "({i % width}, {i / width})").join(" ")
  if count == 10 { "10 at {ten}" } else { "{count} at {ten} and {count - 10} more" }
}

// The report on an even panel of four rows, whose typical pixel reads these at levels 16, 64 and
// 192. The defaults are for `good_scene` in 100 bytes.
pub fn even_report(
  typical: [Int; 3] = [8, 32, 96],
  width: Int = 4,
  dead: Str = "0",
  memory: Str = "50 of 100",
  grade: Str = "A",
) -> Text {
  padded = typical.map(reading => "{reading}".pad_start(2))
  """
    panel       {width} x 4
    dead        {dead}
    correction  1 x 1 cells, 8-bit gains and offsets
    memory      {memory} bytes

    level  typical   blotch before -> after    grain before -> after
       16       {padded[0]}          0.00% ->  0.00%          0.00% ->  0.00%
       64       {padded[1]}          0.00% ->  0.00%          0.00% ->  0.00%
      192       {padded[2]}          0.00% ->  0.00%          0.00% ->  0.00%

    grade       {grade}

    """
}
