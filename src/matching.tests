fn candidates_for(costs: List<List<Int>>, free: [Size]) -> List<Size> {
  match_up(costs, free, 100).map(choice => choice.candidate)
}

test "the original that loses least gives way" {
  expect candidates_for([[1, 2], [1, 50]], [0, 1]) == [1, 0]
}

test "an original shares when nothing is free, or what's free costs too much" {
  expect candidates_for([[5, 1], [1, 5]], []) == [1, 0]
  expect candidates_for([[1, 500]], [1]) == [0]
  expect candidates_for([], [0]) == []
}

// Tries every way to give out the free candidates.
fn lowest_total(costs: [[u8; 4]], free: [Size]) -> Int {
  row = costs.first() else return 0
  var lowest = Int(row.min() else panic("four costs")) + 100 + lowest_total(costs[1..], free)
  for candidate in free {
    others = free.filter(each => each != candidate)
    lowest = min(lowest, row[candidate] + lowest_total(costs[1..], others))
  }

  lowest
}

type Rows = List<[u8; 4]> where it.size <= 5

test "no other way costs less" (rows: Rows, is_free: [Bool; 4]) {
  candidates: List<Size> = [0, 1, 2, 3]
  free = candidates.filter(at => is_free[at])
  choices = match_up(rows.map(row => row.map(cost => Int(cost))), free, 100)
  var total = 0
  for at, choice in choices {
    total += Int(rows[at][choice.candidate]) + if choice.is_shared { 100 } else { 0 }
  }

  expect total == lowest_total(rows, free)
}
