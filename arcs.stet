// The arithmetic of arcs. The circle is given by `edges`, which has where each server starts and
// then where the last one ends, and by `slot`, which is the length of a client's slot.
part of subsets

// Of the clients whose arcs start on one server, the first has the farthest to go. So this only has
// to look at one client for each server, however many clients there are.
fn narrowest_width(edges: [Int], slot: Int, clients: Int, reach: Int) -> Int {
  proved require is_circle(edges, slot, clients) and slot >= 1 and clients >= 1
  proved require 0 <= reach < edges.size
  claim 1 <= result <= clients and all_reach(edges, slot, clients, result, reach)
  claim every narrower in 1..result { not all_reach(edges, slot, clients, narrower, reach) }

  var width = 1
  if reach == 0 { return width }
  for first in 0..edges.size - 1 {
    // The width so far is enough for an arc that starts on any of the earlier servers.
    invariant every done in 0..first { gets_onto(edges, slot, done, done + reach - 1, width) }

    needed = width_needed(edges, slot, clients, first, first + reach - 1)
    prove every narrower in 1..needed { not all_reach(edges, slot, clients, narrower, reach) } by {
      someone_falls_short(edges, slot, clients, first, narrower, reach)
    }

    width = max(width, needed)
  }

  prove every position in 0..clients { servers_reached(edges, slot, position, width) >= reach } by {
    reaches_enough(edges, slot, clients, position, width, reach, edges.size - 1)
  }

  width
}

// Returns how many slots it takes to get onto server `last`, for the first client whose arc starts
// at or after the start of server `first`. Past the end of the list, `last` goes around again.
fn width_needed(edges: [Int], slot: Int, clients: Int, first: Int, last: Int) -> Int {
  proved require is_circle(edges, slot, clients) and slot >= 1 and clients >= 1
  proved require 0 <= first < edges.size - 1 and first <= last < first + edges.size - 1
  claim result <= clients
  claim gets_onto(edges, slot, first, last, result)
  claim not gets_onto(edges, slot, first, last, result - 1)

  count = edges.size - 1
  position = edges[first].ceil_div(slot)
  if last < count {
    edges[last] / slot - position + 1
  } else {
    clients - position + edges[last - count] / slot + 1
  }
}

// Returns the length that two stretches of a line have in common.
fn overlap(from: Int, to: Int, start: Int, end: Int) -> Int {
  proved require from >= 0 and to >= 0 and start >= 0 and end >= 0

  max(min(to, end) - max(from, start), 0)
}

// The claims above are written in terms of these definitions, which are never compiled.

// The edges rise from 0 to the end of the last client's slot.
spec fn is_circle(edges: [Int], slot: Int, clients: Int) -> Bool {
  edges.size >= 1
    and edges[0] == 0
    and edges[edges.size - 1] == slot * clients
    and every i in 0..edges.size {
      every j in 0..i { edges[j] < edges[i] }
    }
}

// How much of server i's stretch is in the arc of `width` slots that starts at `position`.
spec fn arc_length(edges: [Int], slot: Int, i: Int, position: Int, width: Int) -> Int {
  require 0 <= i < edges.size - 1

  length_before(edges, i, (position + width) * slot) - length_before(edges, i, position * slot)
}

// How much of server i's stretch comes before a point, on a walk that goes twice around the circle.
spec fn length_before(edges: [Int], i: Int, point: Int) -> Int {
  require 0 <= i < edges.size - 1

  length = edges[i + 1] - edges[i]
  first_lap = point - edges[i]
  second_lap = first_lap - edges[edges.size - 1]
  min(max(first_lap, 0), length) + min(max(second_lap, 0), length)
}

spec fn servers_reached(edges: [Int], slot: Int, position: Int, width: Int) -> Int {
  range_list(0, edges.size - 1).count(i => arc_length(edges, slot, i, position, width) > 0)
}

// Whether arcs of this width give every client at least `reach` servers.
spec fn all_reach(edges: [Int], slot: Int, clients: Int, width: Int, reach: Int) -> Bool {
  every position in 0..clients { servers_reached(edges, slot, position, width) >= reach }
}
