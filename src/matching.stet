// Hands out candidates so that as few originals as possible have to share one.
import graph

pub data Choice { candidate: Size, is_shared: Bool }

// `costs` has a row for each original, with its cost for each candidate, and at least one
// candidate. Returns each original's choice.
//
// Only the candidates in `free` can be had alone. An original that gets none of them shares its
// cheapest candidate, which adds `sharing_cost`. The total is as low as it can be.
pub fn match_up(costs: [List<Int>], free: [Size], sharing_cost: u32) -> List<Choice> {
  cheapest = costs.map(row => row.find_min_by(cost => cost) else panic("a row has a candidate"))

  // Any row can share instead, so no free candidate sets it back by more than that.
  var extra_costs = List<u32>()
  for at, row in costs {
    for candidate in free {
      extra_costs.push(u32(min(row[candidate] - row[cheapest[at]], Int(sharing_cost))))
    }
  }

  var choices = List<Choice>()
  for at, column in graph.min_cost_assignment(costs.size, free.size, extra_costs) {
    row = costs[at]
    if column is some(own) and row[free[own]] - row[cheapest[at]] < sharing_cost {
      choices.push(Choice { candidate: free[own], is_shared: false })
    } else {
      choices.push(Choice { candidate: cheapest[at], is_shared: true })
    }
  }

  choices
}
