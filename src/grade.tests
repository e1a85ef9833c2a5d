fn title(blotch: Int, grain: Int, dead: Size) -> Str {
  perfect = Score { blotch: 0, grain: 0 }
  grade([perfect, Score { blotch, grain }, perfect], dead)?.title else "reject"
}

test "a limit may be reached, but one level past it lowers the grade" {
  expected = ["A", "B", "B", "C", "C", "reject"]
  expect [100, 101, 200, 201, 400, 401].map(blotch => title(blotch, 0, 0)) == expected
  expect [200, 201, 400, 401, 800, 801].map(grain => title(0, grain, 0)) == expected
  expect [0, 1, 3, 4, 10, 11].map(dead => title(0, 0, dead)) == expected
}

test "the worst of the three decides" {
  expect title(150, 700, 0) == "C" and title(300, 0, 2) == "C" and title(100, 200, 3) == "B"
}

test "a grade is better than those after it, and any is better than none" {
  order: List<Pass?> = [:a, :b, :c, none]
  (first, second) = (each(0..4), each(0..4))
  expect is_better(order[first], than: order[second]) == (first < second)
}
