// Grades a panel by what's left after correction.

// Both are in hundredths of a percent of the typical brightness.
pub data Score { blotch: Int, grain: Int }

// The most that each grade allows, at every level. The best grade is first.
pub table Pass | title: Str | blotch: Int | grain: Int | dead: Int {
  a            | "A"        | 100         | 200        | 0
  b            | "B"        | 200         | 400        | 3
  c            | "C"        | 400         | 800        | 10
}

pub fn Pass.allows(self, scores: [Score], dead: Size) -> Bool {
  dead <= @dead and scores.all(score => score.blotch <= @blotch and score.grain <= @grain)
}

// Returns the best grade that the panel earns, or none if it's rejected.
pub fn grade(scores: [Score], dead: Size) -> Pass? {
  claim if result is some(given) {
    dead <= given.dead
      and every score in scores { score.blotch <= given.blotch and score.grain <= given.grain }
  }

  claim every other: Pass {
    if other.allows(scores, dead) { result is some(given) and Int(given) <= Int(other) }
  }

  // However even the rest is, dead pixels cost the panel its grade.
  claim if dead > 0 { result != :a }
  claim if dead > 10 { result is none }

  for pass in Pass.all {
    if pass.allows(scores, dead) { return pass }
  }

  none
}

pub fn is_better(given: Pass?, than: Pass?) -> Bool {
  given is some(pass) and (than is none or (than is some(other) and Int(pass) < Int(other)))
}
