// Finds the narrowest arc that gives every client `reach` servers.
//
// Of the clients that start past just the same servers, the first has the farthest to go. So this
// only has to look at one client for each server, however many clients there are.
part of subsets

// On one circle, a client that starts past the first i servers needs the `reach` after those.
fn narrowest_on_one_circle(stretches: [Stretch], clients: Int, reach: Int) -> Int {
  proved require 1 <= reach <= stretches.size
  claim is_narrowest(stretches, clients, result, reach)

  var width = 1, position = 0
  for i, stretch in stretches {
    end = stretch.end_slot()
    if position < end {
      width = max(width, width_needed(stretches, clients, position, i + reach - 1))
      position = end
    }
  }

  width
}

// Returns how many slots it takes the client at `position` to get onto stretch `last`. Past the end
// of the list, `last` goes around again.
fn width_needed(stretches: [Stretch], clients: Int, position: Int, last: Int) -> Int {
  proved require 0 <= position < clients and 0 <= last < 2 * stretches.size

  if last < stretches.size {
    stretches[last].first_slot() - position + 1
  } else {
    clients - position + stretches[last - stretches.size].first_slot() + 1
  }
}

// The claims are written in terms of these definitions, which are never compiled.

// Arcs of this width give every client `reach` servers, and no narrower ones would.
spec fn is_narrowest(stretches: [Stretch], clients: Int, width: Int, reach: Int) -> Bool {
  1 <= width <= clients
    and all_reach(stretches, clients, width, reach)
    and every narrower in 1..width { not all_reach(stretches, clients, narrower, reach) }
}
