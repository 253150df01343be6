import random
import ./limits { Limit }

// Each goal is given by its earliest and latest grade, and is numbered by its position.
fn requests_for(windows: [(Int, Int)]) -> List<Request> {
  List.filled_by(windows.size, at => Request {
    position: at,
    goal: at,
    earliest: windows[at].0,
    latest: windows[at].1,
  })
}

fn fitted(windows: [(Int, Int)], limits: [(Int, Limit)]) -> Text {
  fit(requests_for(windows), Map.of_pairs(limits))
    .map(
      each => "{each.request.goal} in {each.grade}{if each.is_over_limit { " over" } else { "" }}"
    )
    .join(", ")
}

test "a goal waits only while its grade is full" {
  expect fitted([], [(7, 0)]) == ""
  expect fitted([(7, 9), (7, 8), (8, 9)], []) == "0 in 7, 1 in 7, 2 in 8"
  expect fitted([(7, 9), (7, 9), (7, 9)], [(7, 1)]) == "0 in 7, 1 in 8, 2 in 8"
}

test "the most urgent goal is taken first, even ahead of one that has been waiting" {
  expect fitted([(7, 9), (8, 8)], [(7, 0), (8, 1)]) == "1 in 8, 0 in 9"
}

test "a grade's goals are listed in their order without limits" {
  expect fitted([(7, 9), (7, 9), (7, 7)], [(7, 2)]) == "0 in 7, 2 in 7, 1 in 8"
}

test "a goal is taken in its latest grade, even past the limit" {
  expect fitted([(7, 8), (7, 8), (8, 8)], [(7, 0), (8, 1)]) == "0 in 8, 1 in 8 over, 2 in 8 over"
}

// Tries every grade for each of the goals that's left, after those that have been given `grades`.
fn fewest_over(windows: [(Int, Int)], limits: ClassLimits, grades: [Int]) -> Int {
  (earliest, latest) = windows.get(grades.size)
    else return limits
      .map((grade, limit) => max(grades.count(each => each == grade) - limit, 0))
      .sum()

  List
      .filled_by(
        latest - earliest + 1,
        wait => fewest_over(windows, limits, grades + [earliest + wait]),
      )
      .min()
    else panic("there's a grade to try")
}

test "no other way of waiting puts fewer goals over the limits" (seed: u64) {
  var rng = random.new(seed), limits: ClassLimits = Map()
  for grade in 0..4 {
    if rng.below(6) > 0 { limits[grade] = rng.below(3) }
  }

  windows = List.filled_by(rng.below(8), _ => {
    (a, b) = (rng.below(4), rng.below(4))
    (Int(min(a, b)), Int(max(a, b)))
  })

  expect fit(requests_for(windows), limits).count(booking => booking.is_over_limit)
    == fewest_over(windows, limits, [])
}
