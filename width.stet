// Finds the narrowest arc that gives every client `reach` servers.
//
// Of the clients that start past just the same servers, the first has the farthest to go. So this
// only has to look at one client for each server, however many clients there are.
part of subsets

// On one circle, a client that starts past the first i servers needs the `reach` after those.
fn narrowest_on_one_circle(stretches: [Stretch], clients: Int, reach: Int) -> Int {
  proved require 1 <= reach <= stretches.size
  claim is_narrowest(stretches, clients, result, reach)

  var width = 1, position = 0
  for i, stretch in stretches {
    end = stretch.end_slot()
    if position < end {
      width = max(width, width_needed(stretches, clients, position, i + reach - 1))
      position = end
    }
  }

  width
}

// With several circles, an arc meets the stretches in order of their first slots, but the clients
// pass them in order of their ends. So this keeps count of how many the arc has. A stretch that the
// client has passed only counts on the second lap, and any other only on the first.
fn narrowest_on_circles(unsorted: [Stretch], clients: Int, reach: Int) -> Int {
  proved require 1 <= reach <= unsorted.size
  claim is_narrowest(unsorted, clients, result, reach)

  stretches = unsorted.sorted_by(stretch => stretch.first_slot())
  count = stretches.size
  by_end = stretches.sorted_indexes((a, b) => a.end_slot() < b.end_slot())

  // The arc has got onto the first `met` stretches of the two laps, and `reached` of those count.
  var width = 1, position = 0, met = 0, reached = 0, is_passed = List.filled(count, false)
  for i in by_end {
    end = stretches[i].end_slot()
    if position < end {
      while reached < reach {
        if (if met < count { not is_passed[met] } else { is_passed[met - count] }) { reached += 1 }
        met += 1
      }

      width = max(width, width_needed(stretches, clients, position, met - 1))
      position = end
    }

    is_passed[i] = true
    if i < met <= i + count { reached -= 1 }
  }

  width
}

// Returns how many slots it takes the client at `position` to get onto stretch `last`. Past the end
// of the list, `last` goes around again.
fn width_needed(stretches: [Stretch], clients: Int, position: Int, last: Int) -> Int {
  proved require 0 <= position < clients and 0 <= last < 2 * stretches.size

  if last < stretches.size {
    stretches[last].first_slot() - position + 1
  } else {
    clients - position + stretches[last - stretches.size].first_slot() + 1
  }
}

// The claims are written in terms of these definitions, which are never compiled.

// Arcs of this width give every client `reach` servers, and no narrower ones would.
spec fn is_narrowest(stretches: [Stretch], clients: Int, width: Int, reach: Int) -> Bool {
  1 <= width <= clients
    and all_reach(stretches, clients, width, reach)
    and every narrower in 1..width { not all_reach(stretches, clients, narrower, reach) }
}
