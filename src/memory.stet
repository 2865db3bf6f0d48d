// What Apollo remembers of a match's earlier dawns, and the weight that it gives each route
// tonight.
import ./route { Route, last_hour }
import ./style { Style, style_count }
import ./terrain { Land }

// Weights are whole numbers, so that ties are exact. Only their ratios within an hour mean
// anything.
pub type Weight = i128

pub type Memory {
  pub readonly styles: List<Style>,
  // For each hour, the weight of one route of each style.
  weights: [[Weight; style_count]; last_hour + 1],
}
  claim every by_style in @weights, weight in by_style { weight > 0 }

pub fn Memory.empty() -> Memory {
  Memory { styles: [], weights: [[1; style_count]; last_hour + 1] }
}

pub fn Memory.new(land: Land, styles: [Style]) -> Memory {
  claim result.styles == styles

  // With just one vote, all routes weigh the same, and needn't be counted.
  if styles.is_empty() { return Memory.empty() }

  var weights = Memory.empty().weights
  for hour, routes in route.all_by_hour(land) {
    weights[hour] = share_votes(census(routes), styles)
  }

  Memory { styles, weights }
}

pub fn Memory.weight(self, candidate: Route) -> Weight {
  // Memory never rules a route out.
  claim result > 0

  // A single night needn't spend time on styles.
  if @styles.is_empty() { return 1 }
  @weights[candidate.hour][Int(Style.of(candidate))]
}

// The number of routes of each style.
fn census(routes: [Route]) -> [Size; style_count] {
  claim every style: Style {
    result[Int(style)] == routes.count(candidate => Style.of(candidate) == style)
  }

  claim result.sum() == routes.size

  var counts: [Size; style_count] = [0; style_count]
  for candidate in routes { counts[Int(Style.of(candidate))] += 1 }
  counts
}

// One vote is shared among all the routes, and one for each remembered trail among those of its
// style. So a route gets 1 / total + trails / count, where count is the number that share its
// style. That's made whole by multiplying it by the total and by every style's count.
fn share_votes(counts: [Size; style_count], remembered: [Style]) -> [Weight; style_count] {
  claim every weight in result { weight > 0 }

  // Any two routes' weights are in the same ratio as their votes.
  claim every a: Style, b: Style {
    if counts[Int(a)] > 0 and counts[Int(b)] > 0 {
      result[Int(a)] * counts[Int(a)] * votes_for(b, counts, remembered)
        == result[Int(b)] * counts[Int(b)] * votes_for(a, counts, remembered)
    }
  }

  total = counts.sum()
  var weights: [Weight; style_count] = [1; style_count]

  // The product of the counts so far.
  spec var scale = 1
  for at, style in Style.all {
    invariant every each: Style {
      if Int(each) < at and counts[Int(each)] > 0 {
        weights[Int(each)] * counts[Int(each)] == scale * votes_for(each, counts, remembered)
      } else {
        weights[Int(each)] == scale
      }
    }

    count = counts[Int(style)]
    if count == 0 { continue }  // Any votes for this style are lost.

    trails = remembered.count(each => each == style)
    for other, edit weight in weights {
      weight *= if other == Int(style) { count + trails * total } else { count }
    }

    spec scale *= count
  }

  weights
}

// What all the routes of a style get between them, in units of 1 / total of a vote.
spec fn votes_for(style: Style, counts: [Size; style_count], remembered: [Style]) -> Int {
  counts[Int(style)] + remembered.count(each => each == style) * counts.sum()
}
